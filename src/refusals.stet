// The refusals that several routes share, and how every refusal is sent.
import error
import json
import server/http { Request, Response }
import ./query { Query }
import ./syntax

// An error whose sentence has `{tag}` where it names a tag. The name isn't logged.
pub fn about_tag(take refusal: error.Error, sentence: Literal, tag: Str) -> error.Error {
  error.with_sentence(refusal, sentence, [("tag", tag)])
}

pub fn unknown_tag(tag: Str) -> error.Error {
  about_tag(error.conflict(code: "unknown_tag"), `there's no tag named {tag}`, tag)
}

pub fn retired_tag(tag: Str) -> error.Error {
  about_tag(error.conflict(code: "retired_tag"), `the tag {tag} has been retired`, tag)
}

// Reads the query that a request sent in this field.
pub fn parse_query(field: Str, text: Str) -> Query {
  syntax.parse(text) catch e {
    fail error.with_field(error.bad_request("{e.message()}", code: "bad_query"), field)
  }
}

// Sends `{"error": code, "message": sentence}`, and a "tag" if the refusal is about one.
pub fn respond(request: Request, failure: error.Error) -> Response {
  some((sentence, [("tag", tag)])) =
    failure.sentence() else return http.coded_errors(request, failure)
  body = json.object()
    .put("error", failure.client_code())
    .put("message", sentence.replace(`{tag}`, tag))
    .put("tag", tag)
  http.json(failure.status, body.finish())
}
