import ./query { Query }

// A reader's saved search. Its terms are all tags.
pub data Search { reader: Text, name: Text, query: Query }
