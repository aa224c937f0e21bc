// The web file share, which has a folder for each branch.
import settings
import system
import web
import ./clan { BranchId }
import ./correspondence { Letter }
import ./intake
import ./tree { Entry }

pub type Share { api: web.Client }

pub fn at(url: Url) -> Share {
  // Without the last response, a letter that got 503 on every try would seem to have had no answer.
  retry = web.Retry { max_attempts: 3, keep_last_response: true }
  var api = web.Client { site: web.site(url), timeout: 30s, retry }
  if settings.has("SHARE_TOKEN") { api.auth = web.bearer_from_env("SHARE_TOKEN", url) }
  Share { api }
}

pub type Found = nothing | people(List<Entry>) | unreadable(why: Text)

pub data Unreachable { why: Text }

// The share answered a letter with an error.
pub data Refused { status: Int }

pub fn Share.fetch_return(self, branch: BranchId) -> Found {
  sent = @api.send("/{branch}/return.json", web.Request { max_body: system.no_limit })
  :response(response) = sent else fail Unreachable { why: sent.describe() }
  if response.status == 404 { return :nothing }
  if response.status != 200 { fail Unreachable { why: "status {response.status}" } }
  :people(intake.read_return(response.body) catch e { return :unreadable("{e}") })
}

pub fn Share.deliver(self, branch: BranchId, letter: Letter) {
  // An error is an answer even if its page breaks off.
  put = web.Request {
    method: "PUT",
    body: :bytes("text/plain; charset=utf-8", letter.text),
    truncate_body: true,
  }

  sent = @api.send("/{branch}/{letter.file_name()}", put)
  :response(response) = sent else fail Unreachable { why: sent.describe() }
  if response.status is not 200..=299 { fail Refused { status: response.status } }
}
