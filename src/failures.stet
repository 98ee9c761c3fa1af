// How a failed request is answered.
import error
import json
import server/http

// Has the reply name the package that `e` is about, since a batch may have many.
pub fn about(package: Str, take e: error.Error) -> error.Error {
  error.with_sentence(e, `{package}`, [("package", copy package)])
}

pub fn no_such_package(name: Str) -> error.Error {
  about(name, error.new(404, "there's no such package", code: "no_such_package"))
}

pub fn not_open() -> error.Error { error.conflict("that proposal isn't open", code: "not_open") }

// Like `http.json_errors`, with what `about` added.
pub fn respond(request: http.Request, e: error.Error) -> http.Response {
  (_, values) = e.sentence() else return http.json_errors(request, e)
  var body = json.object().put("error", e.public_message()).put("code", e.code)
  for (name, value) in values { body = body.put(name, value) }
  http.json(e.status, body.finish())
}
