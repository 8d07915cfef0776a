// Makes one call to a server, and decides which failures are worth another try.
part of api

// Reading changes nothing, so a call that fails can be made again.
const retry = web.Retry {
  max_attempts: 4,
  statuses: [408, 429, 500, 502, 503, 504],
  first_delay: 500ms,
  retry_truncated: true,
}

// Makes up to four tries. A client's own retries would share a budget with its other calls.
fn Server.get(self, path: Url) -> web.Response {
  claim web.Client.send.calls.size <= 4

  // A whole page is one that the server sent.
  claim if succeeds and result.status == 200 and not result.truncated {
    any web.Client.send(_, _, _) returned :response(sent) {
      sent.status == result.status and sent.body == result.body
    }
  }

  // A page needs no length, and `truncate_body` keeps the Retry-After of an error that's cut off.
  call = web.Request {
    headers: [("accept", "application/json")],
    timeout: 30s,
    decompress: true,
    allow_close_delimited: true,
    truncate_body: true,
  }

  web.with_retries(call, retry, () => as_try(@client.send(path, call))).require_success(call)
}

// Says what a try came to, in the terms that decide whether there's another.
fn as_try(take sent: web.SendResult) -> web.SendResult {
  // Nothing in a busy server's reply but its Retry-After can cost the call its other tries.
  if sent.status() is some(status) and retry.statuses.has(status) {
    var busy = web.Response { status }
    if sent is :response(response) and response.header("retry-after") is some(wait) {
      busy.headers = web.Headers.of([("retry-after", wait)])
    }

    return :response(busy)
  }

  if edit sent is :response(response) and response.status == 200 {
    if response.truncated { return :too_large(200, :body) }

    // With no length, only the JSON can show whether the body is whole.
    if response.maybe_truncated {
      if not is_complete_json(response.body) { return :truncated(200, :ended_early) }
      (response.maybe_truncated, response.may_have_dropped) = (false, false)
    }
  }

  sent
}

// This allows all that a page may have in the fields that are skipped.
fn is_complete_json(body: [u8]) -> Bool {
  options = json.Options { allow_duplicates: true, keep_deeper_raw: true }
  _ = json.parse_with(body, options) catch _ { return false }
  true
}
