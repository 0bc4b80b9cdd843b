// What the server knows of one client, and what each request does to that.
import ./refusal { Refusal }
import ./reply
import ./request { Request }

pub type Session { has_agreed_version: Bool = false, pub readonly is_over: Bool = false }

pub fn Session.new() -> Session { Session {} }

// Carries out a request, and returns the fields that follow the error code in its reply.
pub fn Session.run(edit self, request: Request) -> List<u8> fails Refusal {
  match request {
    :open(version) => @agree_version(version)
    :close => @is_over = true
  }

  []
}

fn Session.agree_version(edit self, version: u32) {
  if @has_agreed_version { fail Refusal.illegal_state }
  if version != reply.protocol_version { fail Refusal.illegal_args }
  @has_agreed_version = true
}
