# Reviews

## 2027-01-07, at 1b66be6

One small bug, which loses no data. I saw no panic, no wrong commit, and nothing shown to the wrong
person.

### What I tried
All of it was through the built server.
- 1,296 generated commits, eight in a row, against a separate model: tags, queries, results, pages,
  placements and notices. Each had new titles and names after its review, and some had a restart.
- Odd queries, titles, paths, JSON and cursors. A stranger, another reader, a librarian in an
  owner's place, and a repeated request.
- Commits that race each other, a new title and a new name. A kill at ten points in a large commit.
- A second server on one folder, a linked folder, a journal cut short (the server refuses to start),
  and data from before notices.
- 10,000 each of tags, articles and searches, 200,000 placements, and 300 of the largest changes.
  With deeply nested searches, the largest trial took 7 s and its commit 8 s, a little over what
  README.md gives.

### Bugs
**1. A new title can leave an article unplaced without voiding the review.** This is minor, since
the commit is still refused.
- Input: article `a`, "Getting a refund", has `billing payments`. One change splits `billing` into
  `billing` when `title:refund` and `invoices` when `title:invoice`. It also splits `payments` into
  `payments` when `true` and `billing` when `true`. Fetch the trial. Save `a` as "Getting money
  back", with the same tags, and fetch it again.
- Right answer: a different `review`. README.md and NOTES.md both say that a new title voids the
  review if it changes whether the article is unplaced.
- What it did: both trials have the same `review`. The first has `is_blocked: false` and an empty
  unplaced list, and the second has `is_blocked: true` and lists `a`.

### For the owner to decide
These follow from what README.md or NOTES.md says, but could hurt a user. I saw each of them.
1. **A title fix can still cost a review,** though the ticket says that it can't. This is the open
   question in NOTES.md. With a split on `title:refund` and `title:invoice`, changing "Getting a
   refund" to "Getting refunds" gets the commit 409 `unplaced_articles`, and "Getting an invoice"
   gets it 409 `stale_review`.
2. **A condition can miss a title's word, and send the article to the wrong half.** `title:退款`
   misses "如何申请退款", and `title:iade` misses the Turkish "İade". If the other half's condition
   is the `not` of that one, the article goes there and nothing blocks. README.md warns of the first
   case only. A Persian word with a zero-width non-joiner in it is refused in a condition.
3. **A commit can make searches too long for later trials.** I saved 10,000 searches of 32 tags, and
   committed four changes that each split 31 of a search's tags and all their earlier halves. That
   left queries of 22 KB. All five trials that I then tried got 507 `over_memory`: one that retires
   an unused tag, and four that each merge a quarter of the halves back. Nothing warned of it.
4. **A search can become `false` without being in the affected list.** If no article has both tags
   yet, retiring `old` turns `z and old` into `false`, so it never finds anything again. It's only
   in the rewritten list. One that's saved after the review doesn't void it.
5. **One new article can turn a kept search into an empty one.** `a` has `billing old`, and retiring
   `old` turns `billing and old` into `billing`. Add an article with just `billing`, and it becomes
   `false` instead, and loses `a`. That voids the review, though the new article isn't retagged,
   gained or lost, which is README.md's example of an edit that leaves a review valid.
6. **Four retired tags can empty a search that needn't lose anything.** Retiring `old`, `legacy`,
   `x` and `y` turns `billing and old and not legacy and not x and not y` into `false`, where
   `billing` would have kept its results. The owner is shown the loss.
7. **A search can come to match everything.** Retiring `old` in `(billing and faq and old) or not
   billing or not faq` left `(billing and faq) or not billing or not faq`, which wasn't affected.
8. **Reading the largest affected list takes minutes.** With 10,000 articles and 10,000 of the
   longest searches, it took 82 pages and 275 s, even with `limit=1000`.
9. **At 10,000 tags, no tag can be given a new name again,** since retired ones count. The trial of
   such a rename looks fine, and the owner only learns of it from a 409 at the commit.

## 2027-01-07, at 8d2d278

A second look at the same code, where the review above didn't go. Two bugs. I saw no panic and no
wrong commit.

### What I tried
All of it was through the built server.
- Requests whose bodies were held back while the caller was promoted, demoted or removed.
- Idempotency keys on searches, commits, joins and logins, across readers and a restart.
- An open change that another commit overtakes, and edits made from a copy read before a commit.
- Revising, withdrawing and committing a change that has 200,000 placements. Each took under 0.5 s.
- 20 of the largest trials at once (29 s and 5 GB), reads and writes during the largest commit, and
  memory limits down to 700 MB, where trials and the commit are refused and the server stays up.
- A commit that the disk refuses, and a kill as a member is removed.
- 100 commits in a row on 10,000 articles, through a rewrite of the log and two restarts. Removing a
  reader who has 490 notices, and reading notices that each have 9,990 causes.
- 42 pairs of an odd title and a condition's word.

### Bugs
**1. The last owner can delete their own account, which leaves no owner.** It takes a request that's
sent slowly, so it's unlikely to happen by accident.
- Input: `olive` is the only owner, and `pat` is a reader.
  1. `pat` sends the headers of `DELETE /me`, with `Content-Length: 2`, and holds back the body.
  2. `olive` makes `pat` an owner.
  3. On another connection, `pat` makes `olive` a librarian.
  4. `pat` sends the body, `{}`.
- Right answer: the deletion is refused, as a fresh `DELETE /me` from `pat` is after step 2, with
  409 `own_account`. README.md and NOTES.md say that an owner can't delete their own account, and
  README.md that there's always an owner.
- What it did: 204. `pat` was gone, and `olive`'s commit got 403, even after a restart. Nobody can
  commit or give out a role until the server is started with a new `OWNER_NAME`. The window isn't
  short: a new owner's deletion still went through after its body had trickled in for three minutes.

**2. Revising a split after its tag is renamed deletes its placements, with no warning.**
- Input: article `a`, "Getting a refund", has `billing`. A change splits `billing` into `refunds`
  when `title:refund` and `invoices` when `title:invoice`, and `a` is placed in `invoices`. Another
  change merges `billing` into the new name `money`, and is committed. The first one's trial now
  gets 409 `retired_tag`, so revise it to split `money`, with the same halves and conditions.
- Right answer: `a` is still placed in `invoices`. NOTES.md says that a placement "lasts until its
  article or change is deleted, or a revision renames or swaps the split's halves", and none of
  those happened. If the owner counts this as a different split, it's NOTES.md that is wrong.
- What it did: the revision got 200, and the list of placements was empty. The trial gave `a`
  `refunds`, against the librarian's choice, and wasn't blocked. Taking a split out in one revision
  and putting it back in the next also deletes its placements.

### For the owner to decide
I saw each of these.
1. **Fixing a title or a name can undo a commit.** A fix has to send the tags or the query too, and
   nothing checks that they're still the stored ones (`If-Match` is ignored). Split `payments` into
   `payments` and `invoices`, and commit. A reader who had their search open, and now renames it,
   puts `payments or invoices` back to `payments`. It loses its invoices, while its notice says that
   nothing was lost. A title fix moves an article back to `payments` in the same way. Both get 200.
2. **Correcting one half's name deletes the placements in the other half too.** Changing `refunds`
   to `refund` deleted a placement in `invoices`, and the conditions then sent that article to
   `refund`. The reply doesn't mention it, and there's no way to get placements back.
3. **A reviewed rename can turn into a merge.** Review merging `plans` into the new name `pricing`.
   Someone then creates `pricing`, and gives it to another article. If that affects no search, the
   `review` stays the same and commits, though the `new_tags` that the owner read is now empty.
4. **A former librarian can read others' searches for 2 to 3 s more.** One who held back the body of
   `GET /changes/:id/trial/affected` was shown the name and query of a search that was saved after
   they'd been removed, or made a reader. That's a small exception to rule 6 in NOTES.md. A removed
   owner can get `GET /members` in the same way. The writes that I held were refused.
5. **More words that a condition can't find,** besides those in the review above. `title:refund`
   misses the full-width "Ｒｅｆｕｎｄ", `title:カタカナ` the half-width "ｶﾀｶﾅ", and `title:ışık` the
   Turkish "IŞIK". `title:co₂` and the Catalan `title:col·lecció` are refused.
