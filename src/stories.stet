// The routes for whole stories.
import json { Json }
import sql { Row }
import server/db { Page, Tx }
import server/http { Created, SignedIn }
import server/owned
import server/row
import server/row_ids { Id }
import server/verbs { Verbs }
import ./access { Stories }
import ./limits { Quota, Title }

pub fn add_routes(edit router: http.Router<Text>) {
  router.change("POST /stories", add_story)
  router.read("GET /stories", list_stories)
}

data NewStory is Json { title: Title }
data Story is Json, Row { id: Id<Stories>, title: Text }

fn add_story(caller: SignedIn<Text>, edit tx: Tx, new: NewStory) -> Created<Story> {
  tx.lock(caller.owner())  // so that two requests can't both take the last place in the quota
  stories = access.new_story(edit tx, caller)
  story = tx.execute_one<Story>("insert into {stories} (title) values ({new.title}) returning *")
  Quota.stories.enforce(
    row.required(tx.one<Int>("select count(*) from {access.owned_stories(caller)}"))
  )
  Created(row.required(story))
}

fn list_stories(caller: SignedIn<Text>, paging: owned.Wanted<100>) -> Page<Story> {
  db.page<Story>(access.stories_of(caller), "title, id", paging.page())
}
