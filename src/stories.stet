// The routes for whole stories.
import json { Json }
import sql { Row }
import server/db { Page, Tx }
import server/http { Created }
import server/owned
import server/row
import server/row_ids { Id }
import server/verbs { Verbs }
import ./access { Account, Member, Stories }
import ./limits { Quota, Title }

pub fn add_routes(edit router: http.Router<access.Bearer>) {
  router.change("POST /stories", add_story)
  router.query("GET /stories", list_stories)
  router.query("GET /stories/:story", show_story)
  router.change("PATCH /stories/:story", rename_story)
  router.change("DELETE /stories/:story", delete_story)
}

data NewStory is Json { title: Title }
data Story is Json, Row { id: Id<Stories>, title: Text, opening: Text? }

fn add_story(caller: Account, edit tx: Tx, new: NewStory) -> Created<Story> {
  tx.lock(caller.owner)  // so that two requests can't both take the last place in the quota
  stories = access.new_story(edit tx, caller)
  story = tx.execute_one<Story>("insert into {stories} (title) values ({new.title}) returning *")
  Quota.stories.enforce(edit tx, access.owned_stories(caller))
  Created(row.required(story))
}

fn list_stories(caller: Account, edit tx: Tx, paging: owned.Wanted<100>) -> Page<Story> {
  tx.page<Story>(access.stories_of(caller), "title, id", paging.page())
}

fn show_story(member: Member, edit tx: Tx) -> Story {
  row.required(tx.one<Story>("select * from {member.story_row()}"))
}

fn rename_story(member: Member, edit tx: Tx, new: NewStory) {
  tx.execute(member.rename_story(new.title))
}

fn delete_story(member: Member, edit tx: Tx) { member.delete_story(edit tx) }
