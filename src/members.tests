// What a story's owner, writers and editors may each do.
import keys
import server/scenarios
import ./clients { Desk, add_member, add_story, new_desk }
import ./test_server { server_keys, with_server }

with scenarios
with Keys, keys.KeyChecks = server_keys()

// Accounts are numbered from 2, in the order that they're added.
test "the owner says who writes and who edits, and stays the owner" {
  with_server(() => {
    (ann, bo, cy) = (add_member("ann"), add_member("bo"), add_member("cy"))
    story = add_story(ann)
    expect bo.get(story).status() == 404
    expect ann.put("{story}/members/3", `{"role":"writer"}`).status() == 204
    expect ann.put("{story}/members/4", `{"role":"editor"}`).status() == 204
    expect ann.put("{story}/members/5", `{"role":"editor"}`).status() == 404
    expect ann.put("{story}/members/4", `{"role":"owner"}`).status() == 400
    expect cy.get("{story}/members").json_at("items.1") == `{"account":3,"role":"writer"}`

    expect bo.patch(story, `{"title":"The Weir"}`).status() == 204
    expect cy.patch(story, `{"title":"Mine"}`).status() == 403
    expect cy.get(story).text_at("title") == "The Weir"
    expect bo.put("{story}/members/4", `{"role":"writer"}`).status() == 403
    expect bo.delete("{story}/members/4").status() == 403 and bo.delete(story).status() == 403

    expect ann.put("{story}/members/2", `{"role":"editor"}`).status() == 409
    expect ann.delete("{story}/members/2").status() == 409
    expect ann.post("{story}/leave", "").status() == 409
    expect cy.post("{story}/leave", "").status() == 204 and cy.get(story).status() == 404
    expect ann.delete("{story}/members/3").status() == 204 and bo.get(story).status() == 404
    expect ann.delete(story).status() == 204 and ann.get(story).status() == 404
  })
}

test "owning one story gives no more rights in another" {
  with_server(() => {
    desk = new_desk()
    desk.add_one_of_each()
    edited = desk.new_editor()
    own = Desk { story: add_story(edited.client), client: edited.client }
    own.add_one_of_each()
    before = desk.get("/warnings").body
    for path in ["/choices/1", "/mentions/1", "/facts/drowned", "/scenes/hall", ""] {
      expect edited.delete(path).status() == 403 and own.delete(path).status() == 204
      expect edited.get("/warnings").body == before
    }
  })
}
