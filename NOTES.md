# Notes

## Open questions
SPEC.md is silent on these. Each has the answer that the service gives today.

- **What does a search become when one of its tags is retired with no successor?** The tag is read
  as being on no article, so `legacy or billing` becomes `billing`. That would leave
  `legacy and billing` empty, so the tag is read as being on every article instead if the search
  then gains and loses fewer articles, and doesn't become just `true`.
- **What about an article that matches both sides of a split?** It takes both halves.
- **What may a split's condition look at?** The article's tags before the change, and the words of
  its title. The service doesn't hold articles' bodies.
- **May a retired name be used again?** No, so an out-of-date client can't bring a tag back.
- **Must the owner be someone other than the author?** No. An owner can do all that a librarian can.

## Rules that must always hold
1. My saved search returns exactly the same articles after a change, or else the owner was shown it,
   with exactly the articles that it gains and loses.
2. No retired tag survives in an article or a search, or gets back into one.
3. Nothing is committed while an article matches neither side of a split and nobody has placed it.
4. Only an owner commits, and what's committed is what they reviewed, all of it or none.
5. Simplifying my search never changes which articles it matches.
6. No other reader sees or changes my saved searches.
