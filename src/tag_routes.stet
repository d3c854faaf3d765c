// The routes for the vocabulary.
import error
import json { Json }
import server/http { Created, Reply, Request, Response, SignedIn, Staff }
import server/verbs { Verbs }
import ./refusals
import ./state { database, TagStatus }
import ./tag { TagName }

pub fn add_routes(edit router: http.Router<Text>) {
  router.read("GET /tags", list)
  router.write("POST /tags", create)
}

data Vocabulary is Json { active: List<Text>, retired: List<Text> }

fn list(_: SignedIn<Text>, request: Request) -> Vocabulary {
  database.read(request, state => {
    var vocabulary = Vocabulary { active: [], retired: [] }
    for row in state.tags.all() {
      match row.value() {
        :active => vocabulary.active.push(row.key())
        :retired => vocabulary.retired.push(row.key())
      }
    }

    vocabulary
  })
}

data NewTag is Json { name: TagName }

fn create(caller: Staff<Text>, request: Request, new: NewTag) -> Response {
  database.write(request, caller, (state, _) => {
    match state.tags.get(new.name) {
      some(:active) => fail error.conflict("that tag already exists", code: "tag_exists")
      some(:retired) => fail refusals.retired_tag(new.name)
      none => state.tags.insert(new.name, :active)
    }

    Created(new).respond()
  })
}
