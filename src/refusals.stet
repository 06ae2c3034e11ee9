// Every failure is sent as the library's JSON. A refused link's also shows the loop.
import error
import json { Json }
import server/http

pub data LoopTask is Json { id: Int, project_id: Int, name: Text }

pub fn loop_of(tasks: [LoopTask]) -> error.Error {
  refusal = error.conflict("that link would close a loop", code: "loop")
  error.with_attachment(refusal, "loop", json.encode(tasks).into_bytes())
}

pub fn respond(request: http.Request, failure: error.Error) -> http.Response {
  [("loop", bytes)] = failure.attachments() else return http.json_errors(request, failure)
  tasks = bytes.utf8() else panic("loop_of attached JSON")
  body = json.object().put("error", failure.public_message()).put("code", "loop")
  http.json(failure.status, body.raw("loop", tasks).finish())
}
