// Making, listing and deleting whole stories.
import keys
import server/scenarios
import server/test_db
import ./clients { add_member, new_desk, pages_of_two }
import ./test_server { server_keys, with_server }

with scenarios
with Keys, keys.KeyChecks = server_keys()

test "a story is listed only for its members" {
  with_server(() => {
    (ann, bo) = (add_member("ann"), add_member("bo"))
    expect ann.post("/stories", `{"title":"The Mill Pond"}`).status() == 201
    expect ann.post("/stories", `{"title":""}`).status() == 400
    expect ann.get("/stories").text_at("items.0.title") == "The Mill Pond"
    expect bo.get("/stories").int_at("items.size") == 0
  })
}

test "stories are listed in pages, by title" {
  with_server(() => {
    ann = add_member("ann")
    for title in ["Weir", "Mill", "Pond"] { _ = clients.add_story(ann, title) }
    expect pages_of_two(ann, "/stories", "title") == [["Mill", "Pond"], ["Weir"]]
  })
}

test "a deleted story leaves no rows behind" {
  with_server(() => {
    desk = new_desk()
    desk.add_one_of_each()
    _ = desk.invite("bo", "writer")
    expect desk.delete("").status() == 204
    expect test_db.rows("""
      select id from story union select tenant from st_seat
      union select story_id from scene union select story_id from choice
      union select story_id from fact union select story_id from reveal
      union select story_id from mention union select story_id from condition
      """)
      .is_empty()
  })
}
