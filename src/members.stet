// Who belongs to the relay, and how they prove it.
import codec
import sha256
import server/store
import ./error_word { ErrorWord }
import ./invitations { Code }

const max_members = 10_000

pub type Name = Text where is_name(it)

pub fn is_name(text: Str) -> Bool {
  1 <= text.size <= 32 and text.bytes.all(byte => byte is 'a'..='z' | '0'..='9' | '-')
}

// Only a hash of the token is saved, so a copy of the data doesn't let anyone sign in.
data Member { token_hash: [u8; 32], is_newcomer: Bool = true }

pub type Members {
  rows: store.Table<Name, Member> = store.Table(max_rows: max_members),
  used_codes: store.Table<Code, Name> = store.Table(),
}

pub Members is store.Tables { may edit }

pub fn Members.new() -> Members { Members {} }

pub spec fn Members.token_hash(self, name: Name) -> [u8; 32]? { @rows.row(name)?.token_hash }

pub spec fn Members.was_helped(self, name: Name) -> Bool { @rows.row(name)?.is_newcomer == false }

pub spec fn Members.admitted_by(self, code: Code) -> Name? { @used_codes.row(code) }

pub fn new_token() -> Text { codec.hex(Random.bytes(16)) }

// Uses up the invitation, if there is one.
pub fn Members.join(edit self, name: Name, token: Str, invitation: Code? = none) {
  // A free name can be had while there's room. A name that's taken never can, and **a code that
  // has admitted one member never admits another.**
  spec is_used = invitation is some(code) and old @admitted_by(code) is not none
  claim succeeds == (not is_used and old @token_hash(name) is none and old @rows.size() < 10_000)
  claim every code: Code {
    @admitted_by(code)
      == if succeeds and invitation == code { name } else { old @admitted_by(code) }
  }

  claim if succeeds {
    @token_hash(name) == sha256.sha256(token) and not @was_helped(name)
  }

  if invitation is some(code) and @used_codes.has(code) { fail ErrorWord.denied }
  if @rows.has(name) { fail ErrorWord.taken }
  if @rows.size() >= max_members { fail ErrorWord.full }
  @rows.insert(name, Member { token_hash: sha256.sha256(token) })
  if invitation is some(code) { @used_codes.insert(code, name) }
}

// A REFUSE, ACCEPT, LIMIT, FORGIVE or ROOM can only name someone else who is a member.
pub fn Members.check_other(self, member: Name, other: Name) {
  if other == member or not @rows.has(other) { fail ErrorWord.bad }
}

pub fn Members.has_token(self, name: Name, token: Str) -> Bool {
  // **Only the token that a member joined with is accepted,** as far as its hash can tell.
  claim result == (@token_hash(name) == sha256.sha256(token))

  member = @rows.get(name) else return false
  sha256.constant_time_eq(member.token_hash, sha256.sha256(token))
}

// A member is a newcomer until someone has finished a job for them.
pub fn Members.is_newcomer(self, name: Name) -> Bool {
  claim result == not @was_helped(name)

  @member(name).is_newcomer
}

pub fn Members.mark_helped(edit self, name: Name) {
  if @is_newcomer(name) {
    @rows.put(name, Member { ..@member(name), is_newcomer: false })
  }
}

fn Members.member(self, name: Name) -> Member {
  @rows.get(name) else panic("a member is never removed")
}
