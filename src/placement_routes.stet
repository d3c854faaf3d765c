// The routes by which staff choose an article's side of a split by hand.
import error
import json { Json }
import server/http { Request, Response, Staff }
import server/verbs { Verbs }
import ./paging { Page, Wanted, page_of }
import ./placement { splits_in }
import ./refusals
import ./state { database }

pub fn add_routes(edit router: http.Router<Text>) {
  router.read("GET /changes/:id/placements", list)
  router.write("PUT /changes/:id/placements/:article/:tag", place)
  router.write("DELETE /changes/:id/placements/:article/:tag", unplace)
}

// `into` has the chosen halves for each split tag.
data PlacementsView is Json { article: Text, into: Map<Text, List<Text>> }

fn list(_: Staff<Text>, request: Request, id: Str, wanted: Wanted) -> Page<PlacementsView> {
  database.read(request, state => {
    splits = splits_in(error.found(state.changes.get(id)).steps)
    rows = state.placements.all().under(id)
    page = rows.page(wanted.from, wanted.limit, ((_, article), placed) => {
      into = placed.map((tag, side) => {
        halves = splits.get(tag) else panic("a placement goes when its split does")
        (tag, halves.names_of(side))
      })

      PlacementsView { article, into: Map.of_pairs(into) }
    })

    page_of(page)
  })
}

// `into` has the names of one or both halves, in any order.
data NewPlacement is Json { into: List<Text> }

fn place(
  caller: Staff<Text>,
  request: Request,
  id: Str,
  article: Str,
  tag: Str,
  new: NewPlacement,
) -> Response {
  database.write(request, caller, (state, _) => {
    splits = splits_in(state.open_change(id).steps)
    tags = error.found(state.articles.get(article)).tags
    halves = splits.get(tag) else fail cannot_place(`this change doesn't split {tag}`, tag)
    if not tags.has(tag) { fail cannot_place(`that article isn't tagged {tag}`, tag) }
    side = halves.side_of(new.into)
      else fail cannot_place(`an article has to go into one or both halves of {tag}`, tag)

    var placed = state.placements.get((id, article)) else Map()
    placed[tag] = side
    state.set_placements(id, article, placed)
    http.empty(204)
  })
}

fn cannot_place(sentence: Literal, tag: Str) -> error.Error {
  refusals.about_tag(error.conflict(code: "cannot_place"), sentence, tag)
}

fn unplace(caller: Staff<Text>, request: Request, id: Str, article: Str, tag: Str) -> Response {
  database.write(request, caller, (state, _) => {
    _ = state.open_change(id)
    var placed = error.found(state.placements.get((id, article)))
    _ = error.found(placed.swap_remove(tag))
    state.set_placements(id, article, placed)
    http.empty(204)
  })
}
