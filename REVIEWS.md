# Reviews

## 2027-01-07, at 1b66be6

One small bug, which loses no data. I saw no panic, no wrong commit, and nothing shown to the wrong
person.

### What I tried
All of it was through the built server.
- 1,296 generated commits, eight in a row, against a separate model: tags, queries, results, pages,
  placements and notices. Each had new titles and names after its review, and some had a restart.
- Odd queries, titles, paths, JSON and cursors. A stranger, another reader, a librarian in an
  owner's place, and a repeated request.
- Commits that race each other, a new title and a new name. A kill at ten points in a large commit.
- A second server on one folder, a linked folder, a journal cut short (the server refuses to start),
  and data from before notices.
- 10,000 each of tags, articles and searches, 200,000 placements, and 300 of the largest changes.
  With deeply nested searches, the largest trial took 7 s and its commit 8 s, a little over what
  README.md gives.

### Bugs
**1. A new title can leave an article unplaced without voiding the review.** This is minor, since
the commit is still refused.
- Input: article `a`, "Getting a refund", has `billing payments`. One change splits `billing` into
  `billing` when `title:refund` and `invoices` when `title:invoice`. It also splits `payments` into
  `payments` when `true` and `billing` when `true`. Fetch the trial. Save `a` as "Getting money
  back", with the same tags, and fetch it again.
- Right answer: a different `review`. README.md and NOTES.md both say that a new title voids the
  review if it changes whether the article is unplaced.
- What it did: both trials have the same `review`. The first has `is_blocked: false` and an empty
  unplaced list, and the second has `is_blocked: true` and lists `a`.

### For the owner to decide
These follow from what README.md or NOTES.md says, but could hurt a user. I saw each of them.
1. **A title fix can still cost a review,** though the ticket says that it can't. This is the open
   question in NOTES.md. With a split on `title:refund` and `title:invoice`, changing "Getting a
   refund" to "Getting refunds" gets the commit 409 `unplaced_articles`, and "Getting an invoice"
   gets it 409 `stale_review`.
2. **A condition can miss a title's word, and send the article to the wrong half.** `title:退款`
   misses "如何申请退款", and `title:iade` misses the Turkish "İade". If the other half's condition
   is the `not` of that one, the article goes there and nothing blocks. README.md warns of the first
   case only. A Persian word with a zero-width non-joiner in it is refused in a condition.
3. **A commit can make searches too long for later trials.** I saved 10,000 searches of 32 tags, and
   committed four changes that each split 31 of a search's tags and all their earlier halves. That
   left queries of 22 KB. All five trials that I then tried got 507 `over_memory`: one that retires
   an unused tag, and four that each merge a quarter of the halves back. Nothing warned of it.
4. **A search can become `false` without being in the affected list.** If no article has both tags
   yet, retiring `old` turns `z and old` into `false`, so it never finds anything again. It's only
   in the rewritten list. One that's saved after the review doesn't void it.
5. **One new article can turn a kept search into an empty one.** `a` has `billing old`, and retiring
   `old` turns `billing and old` into `billing`. Add an article with just `billing`, and it becomes
   `false` instead, and loses `a`. That voids the review, though the new article isn't retagged,
   gained or lost, which is README.md's example of an edit that leaves a review valid.
6. **Four retired tags can empty a search that needn't lose anything.** Retiring `old`, `legacy`,
   `x` and `y` turns `billing and old and not legacy and not x and not y` into `false`, where
   `billing` would have kept its results. The owner is shown the loss.
7. **A search can come to match everything.** Retiring `old` in `(billing and faq and old) or not
   billing or not faq` left `(billing and faq) or not billing or not faq`, which wasn't affected.
8. **Reading the largest affected list takes minutes.** With 10,000 articles and 10,000 of the
   longest searches, it took 82 pages and 275 s, even with `limit=1000`.
9. **At 10,000 tags, no tag can be given a new name again,** since retired ones count. The trial of
   such a rename looks fine, and the owner only learns of it from a 409 at the commit.
