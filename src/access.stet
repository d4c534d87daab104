// Who is calling, and which rows they may reach. A statement takes each table from one of these
// functions, and the library adds the owner's condition, so a handler can't forget it.

import error
import json { Json }
import keys
import sql { Row }
import server/auth
import server/db { Tx }
import server/http { SignedIn }
import server/owned
import server/row
import server/row_ids { Id }
import server/tables { Admits, OfTenant }
import server/verbs
import ./database

// ## Accounts

// In order of rank, since the library knows a role by its number.
pub type Role = member | staff
pub Role is Json
pub Role is Row

// The first migration adds this account, which is staff.
pub const admin_id: Str = "1"

data TokenOwner is Row { id: Int, role: Role }

// An account, and the token that it signed in with. The admin's is a setting. Every other is
// stored, as its hash.
pub type Bearer { account: Text, token_hash: [u8; 32]? }

pub fn sign_in(request: http.SignInRequest, admin_token: keys.Key) -> auth.SignIn<Bearer> {
  proof = auth.verify_key("ADMIN_TOKEN", request.bearer(), admin_token) catch e {
    return auth.key_unavailable(e)
  }

  if proof is not none {
    return auth.by_proof_lookup_with_id(
      proof,
      _ => :found(Bearer { account: admin_id, token_hash: none }, Int(Role.staff)),
      bearer => bearer.account,
    )
  }

  auth.by_hash_with_id(request.bearer(), find_bearer, bearer => bearer.account)
}

fn find_bearer(take hash: [u8; 32]) -> auth.LookupResult<Bearer> {
  owner = Accounts.whole().find_by_token<TokenOwner>("token_hash", hash) else return :unknown
  :found(Bearer { account: "{owner.id}", token_hash: hash }, Int(owner.role))
}

// Fails with 401 if the caller's token has been replaced since they signed in. In a change it also
// locks their account, so that the token can't be replaced until that commits.
fn check_token(edit tx: Tx, by: SignedIn<Bearer>) {
  hash = by.id.token_hash else return
  tx.lock(by.owner())
  own = Accounts.readable(by.owner())
  if tx.one<Int>("select id from {own} where token_hash = {hash}") is none {
    fail error.new(401, "This token has been replaced.")
  }
}

// A caller with any account.
pub check Account { pub readonly owner: auth.Owner }

pub Account is verbs.Caller<Bearer> {
  checks = ["token"]
  fn admit(take by: SignedIn<Bearer>, _given: (), edit tx: Tx) -> Account {
    check_token(edit tx, by)
    Account { owner: by.owner() }
  }
}

pub check Staff { by: http.Staff<Bearer> }

pub Staff is verbs.Caller<Bearer> {
  checks = ["token"]
  fn admit(take by: http.Staff<Bearer>, _given: (), edit tx: Tx) -> Staff {
    check_token(edit tx, http.caller_of_staff(by))
    Staff { by }
  }
}

pub type Accounts {}

Accounts is tables.OfMember {
  name = "account"
  member_column = "id"
}

pub fn accounts_for_staff(staff: Staff) -> sql.Writable<Accounts, sql.Everyone> {
  Accounts.whole().for_staff(staff.by)
}

// Waits for the account's changes that have passed `check_token`, and holds up any later ones.
pub fn Staff.lock_account(self, edit tx: Tx, id: Int) { tx.lock(http.owner_for(@by, "{id}")) }

data AccountId is Row { id: Int }

// An owner learns this much of an account by trying to add it to a story.
pub fn has_account(edit tx: Tx, id: Int) -> Bool {
  tx.find<AccountId>(Accounts.whole().any_owner_read<AccountId>("id = {id}"), id) is not none
}

// ## Stories
// Each story is a tenant, with members of its own.

pub type StoryRole = editor | writer | owner
pub StoryRole is Json
pub StoryRole is Row

data Membership is Row { role: StoryRole }
type Members = tables.Seats<Membership>

pub type Stories {}

Stories is tables.OfTenant {
  name = "story"
  tenant_column = "id"
}

pub Stories is row_ids.Table {
  fn column() -> row_ids.Column { Stories.whole().ids_in("id") }
}

pub fn stories_of(caller: Account) -> sql.Rows<Stories> {
  Stories.readable_in(Members.tenants_of(caller.owner))
}

// Makes the caller the owner of a new story, and returns where its row goes.
pub fn new_story(edit tx: Tx, caller: Account) -> sql.Writable<Stories> {
  Stories.writable(owned.create_tenant(edit tx, caller.owner, StoryRole.owner.name))
}

// The memberships by which the caller owns a story.
pub fn owned_stories(caller: Account) -> sql.Rows<Members> {
  Members.rows_naming(caller.owner).where("role = {StoryRole.owner}")
}

// A caller who belongs to the story in the path. Anyone else gets 404. In a change, admitting them
// also locks the story, so what a handler reads stays true until it commits.
pub check Member { story: owned.Tenant, account: Text, pub readonly role: StoryRole }

data InStory { story: Text }

pub Member is verbs.Caller<Bearer> {
  checks = ["token", "member"]
  fn admit(take by: SignedIn<Bearer>, given: InStory, edit tx: Tx) -> Member {
    admit_member(edit tx, by, given.story)
  }
}

fn admit_member(edit tx: Tx, by: SignedIn<Bearer>, story_id: Str) -> Member {
  check_token(edit tx, by)
  (story, membership) = Members.admit_in(edit tx, by.owner(), story_id, lock: true)
  Member { story, account: by.id.account, role: membership.role }
}

// A member whose request has to wait before it reads the story, and holds no connection meanwhile.
pub check Reader { by: SignedIn<Bearer>, story_id: Text }

pub Reader is verbs.Caller<Bearer> {
  checks = ["token", "member"]
  fn admit(take by: SignedIn<Bearer>, given: InStory, edit tx: Tx) -> Reader {
    _ = admit_member(edit tx, by, given.story)
    Reader { by, story_id: given.story }
  }
}

pub fn Reader.account(self) -> Str { @by.id.account }

// Checks their token and their membership again, since either may have ended during the wait.
pub fn Reader.admit_again(self, edit tx: Tx) -> Member { admit_member(edit tx, @by, @story_id) }

fn Member.as_writer(self) -> read owned.Tenant {
  claim succeeds == (@role is :writer | :owner)

  match @role {
    :writer | :owner => @story
    :editor => fail error.forbidden()
  }
}

fn Member.as_owner(self) -> read owned.Tenant {
  claim succeeds == (@role is :owner)

  if @role is not :owner { fail error.forbidden() }
  @story
}

pub fn Member.story_row(self) -> sql.Rows<Stories> { Stories.readable(@story) }

pub fn Member.rename_story(self, title: Str) -> sql.Statement {
  "update {Stories.writable(@as_writer())} set title = {title}"
}

pub fn Member.set_opening(self, scene: Str) -> sql.Statement {
  "update {Stories.writable(@as_writer())} set opening = {scene}"
}

// These return an id that the story has never used. Other stories have no effect on it.
pub fn Member.new_choice_id(self, edit tx: Tx) -> Int {
  story = Stories.writable(@as_writer())
  row.required(
    tx.execute_one<Int>(
      "update {story} set last_choice_id = last_choice_id + 1 returning last_choice_id"
    )
  )
}

pub fn Member.new_mention_id(self, edit tx: Tx) -> Int {
  story = Stories.writable(@as_writer())
  row.required(
    tx.execute_one<Int>(
      "update {story} set last_mention_id = last_mention_id + 1 returning last_mention_id"
    )
  )
}

// All that the story holds goes with its row.
pub fn Member.delete_story(self, edit tx: Tx) {
  story = Stories.writable(@as_owner())
  database.plan_by_keys(edit tx)
  tx.execute("delete from {story}")
  tx.execute("delete from {Members.writable(@as_owner())}")
}

pub fn Member.members(self) -> sql.Rows<Members> { Members.readable(@story) }
pub fn Member.members_to_edit(self) -> sql.Writable<Members> { Members.writable(@as_owner()) }

pub fn Member.leave(self) -> sql.Statement {
  "delete from {Members.writable(@story)} where who = {@account}"
}

// ## What a story holds
// Every member reads these. Only a writer or the owner changes them.

pub type Scenes {}

Scenes is tables.OfTenant {
  name = "scene"
  tenant_column = "story_id"
}

pub fn Member.scenes(self) -> sql.Rows<Scenes> { Scenes.readable(@story) }
pub fn Member.scenes_to_edit(self) -> sql.Writable<Scenes> { Scenes.writable(@as_writer()) }

pub type Choices {}

Choices is tables.OfTenant {
  name = "choice"
  tenant_column = "story_id"
}

pub fn Member.choices(self) -> sql.Rows<Choices> { Choices.readable(@story) }
pub fn Member.choices_to_edit(self) -> sql.Writable<Choices> { Choices.writable(@as_writer()) }

pub type ConditionTable {}

ConditionTable is tables.OfTenant {
  name = "condition"
  tenant_column = "story_id"
}

pub fn Member.conditions(self) -> sql.Rows<ConditionTable> { ConditionTable.readable(@story) }

pub fn Member.conditions_to_edit(self) -> sql.Writable<ConditionTable> {
  ConditionTable.writable(@as_writer())
}

pub type Facts {}

Facts is tables.OfTenant {
  name = "fact"
  tenant_column = "story_id"
}

pub fn Member.facts(self) -> sql.Rows<Facts> { Facts.readable(@story) }
pub fn Member.facts_to_edit(self) -> sql.Writable<Facts> { Facts.writable(@as_writer()) }

pub type Reveals {}

Reveals is tables.OfTenant {
  name = "reveal"
  tenant_column = "story_id"
}

pub fn Member.reveals(self) -> sql.Rows<Reveals> { Reveals.readable(@story) }
pub fn Member.reveals_to_edit(self) -> sql.Writable<Reveals> { Reveals.writable(@as_writer()) }

pub type Mentions {}

Mentions is tables.OfTenant {
  name = "mention"
  tenant_column = "story_id"
}

pub fn Member.mentions(self) -> sql.Rows<Mentions> { Mentions.readable(@story) }
pub fn Member.mentions_to_edit(self) -> sql.Writable<Mentions> { Mentions.writable(@as_writer()) }
