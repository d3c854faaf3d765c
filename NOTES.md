# Notes

## Rules that must always hold
1. After a commit, my saved search returns exactly the same articles, or else the owner was shown it
   with exactly the articles that it gains and loses. If its query or its results changed, I get a
   notice with just those articles.
2. No retired tag survives in an article or a search, or gets back into one.
3. Nothing is committed while an article matches neither side of a split and nobody has placed it.
4. Only an owner commits, and what's committed is what they reviewed, all of it or none. So each
   search gets the meaning that it had in the reviewed trial.
5. Simplifying my search never changes which articles it matches.
6. No search gains and loses more articles in total than it would if its retired tags could only be
   read alike.
7. No other reader sees or changes my saved searches, and nobody else but an owner is told that
   they're mine. Nobody else at all sees or dismisses my notices.
8. My notice stays as it was made, until I dismiss it, its search is deleted, or the limit of five
   pushes it out.
9. A commit keeps every title and search name as it was last saved, and never puts back the one that
   was reviewed. My notice has that name too.
10. Sending only a new name or title never changes my search's query or an article's tags.
11. A revision never deletes a placement unless I've said that it may, and never moves one to a half
    that I didn't choose.
12. Once an owner has closed joining, nobody joins until an owner opens it, even by a request that
    was already under way.
13. There's always an owner.

## Other rules

### Changes
- A change's steps all happen at once. A tag is merged, split or retired by one step at most, and
  nothing may lead to a tag that the change retires.
- A merge or a split may lead to a new name or to an active tag. A split may keep the old name for
  one half. New names join the vocabulary at the commit, even if no article takes them.
- Several changes may be open. One that names a tag which has since been retired has to be revised.
- Any librarian may revise any open change. Its author stays whoever submitted it, and a revision
  that sends no note leaves it with an empty one.
- An owner may commit their own change.
- A commit's notices mustn't be what makes it too large to write.
- A committed change keeps its steps, who committed it, when, and its totals.

### Splits and placements
- A condition sees the tags that the article had before the change.
- Until an article is placed, the trial shows it with neither half.
- A placement lasts until its article or change is deleted, or a revision with `drop_placements`
  can't keep it. While its article doesn't have the split tag, it's still listed, but does nothing.
- A placement is one article's choice in one split, so `placements_lost` may count an article
  several times.
- Two placements that meet in one split and agree become one, and neither counts as lost. If the
  split has the halves of only one of them, they disagree, and both are lost.

### Rewritten searches
- A search is rewritten and simplified only if it names a tag that's merged, split or retired.
- A search takes the reading that gains and loses the fewest articles in total. A tie goes to the
  one that puts no tag on every article, then to the one that puts all of them there, then to the
  one that puts the fewest, and then to the one whose sorted list of those tags comes first.
- A group under a `not` is dropped as a repeat only if an earlier `not` beside it has just the same
  parts, in any order.

### Trials and reviews
- A review is void once any of these is different: a tag's successors; which articles are retagged,
  unplaced, gained or lost, or their tags before or after; or which searches are affected or read a
  retired tag as on every article, or their queries before or after. Other edits leave it valid,
  even new conditions that treat every article as the old ones did.
- Staff see a search's name and query in a trial. Its `reader` is null for a librarian even on their
  own search, and for someone who stopped being an owner while they sent the request.
- A page of a trial's searches ends early once it has 100,000 gains and losses, or as many entries
  of `because`.

### Notices
- A notice shows nothing of its change but the time and `because`. It may name retired tags.
- A search's sixth notice pushes out the oldest of the other five that gained and lost nothing, or
  else the oldest.
- Someone else's notice gets the same 404 as an unknown id, even for an owner.

### Members
- While joining is closed, a join with a bad name or password still gets 400, and one with a name
  that's taken 409. Members still log in and work, and `OWNER_NAME` still makes its account.
- An owner can't change their own role or delete their own account, even by a request that began
  before they were one.
- A member's searches are deleted with their account. An owner's removal waits for that before it
  answers, for up to 30 s.
- Ten minutes after logging in, a member has to send `{password}` to delete their account.

### What may be sent
- An article that a split has taken past its limit may be sent with any of the tags that it has, and
  such a search with its query just as it's shown, in a request of up to 64 KiB. Any other edit has
  to fit the limits.
- `tags` or `query` may be left out of a `PUT`, but a null gets 400.
