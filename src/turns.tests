// Reports that wait their turn, through the real server. A slow database makes each take a while.
import keys
import tasks
import server/scenarios { Reply, set_peer }
import ./clients { Desk, add_story, admin, new_desk }
import ./test_server { server_keys, with_server }

with scenarios
with Keys, keys.KeyChecks = server_keys()

const round_trip = 100ms
const reports: List<Text> = ["/warnings", "/warnings?fact=drowned", "/scenes/hall/knowledge"]

fn desk_with_a_story(name: Str) -> Desk {
  desk = new_desk(name)
  desk.add_one_of_each()
  desk
}

// Asks for this many reports at once, and does something else after `delay`.
fn Desk.ask_at_once(self, count: Size, delay: Duration, meanwhile: concurrent fn()) -> List<Reply> {
  set_peer("sql", :slow(round_trip))
  replies = tasks.map_index(count + 1, at => {
    if at < count { return some(@get(reports[at % reports.size])) }
    _ = tasks.sleep(delay)
    meanwhile()
    none
  })

  set_peer("sql", :ok)
  replies.filter_map(reply => copy reply)
}

test "an account's first four reports are answered, the rest are told to retry, and others don't wait" {
  count = each(1, 4, 5, 12)
  with_server(() => {
    (ann, bo) = (desk_with_a_story("ann"), desk_with_a_story("bo"))
    for _ in 0..2 {
      replies = ann.ask_at_once(count, round_trip * 8, () => {
        began = Clock.monotonic()
        expect bo.get("/warnings").status() == 200

        // A report takes about 30 trips on a new connection. Behind four of Ann's it would take
        // twice that.
        expect Clock.monotonic() - began < round_trip * 40
      })

      expect replies.count(reply => reply.status() == 200) == min(count, 4)
      for at, reply in replies {
        if reply.status() == 200 {
          expect reply.body == ann.get(reports[at % reports.size]).body
        } else {
          expect reply.status() == 429 and reply.text_at("code") == "too_many_reports"
          expect reply.header("retry-after") == "1"
        }
      }
    }
  })
}

test "turns go by account, and not by story" {
  with_server(() => {
    ann = desk_with_a_story("ann")
    elsewhere = Desk { story: add_story(ann.client), client: ann.client }
    elsewhere.add_one_of_each()
    asked = [
      (elsewhere, "/warnings"),
      (copy ann, "/warnings?fact=nobody"),
      (copy ann, "/scenes/nowhere/knowledge"),
      (copy ann, "/warnings?limit=0"),
      (ann.new_editor(), "/warnings"),
    ]

    replies = ann.ask_at_once(4, round_trip * 8, () => {
      statuses = tasks.map_index(asked.size, at => asked[at].0.get(asked[at].1).status())
      expect statuses == [429, 429, 429, 400, 200]
    })

    expect replies.all(reply => reply.status() == 200)
  })
}

test "a refused report gives up its place" {
  with_server(() => {
    ann = desk_with_a_story("ann")
    for _ in 0..4 { expect ann.get("/warnings?fact=nobody").status() == 404 }
    expect ann.ask_at_once(4, 0s, () => {}).all(reply => reply.status() == 200)
  })
}

test "a busy account's other requests go ahead, and a story that isn't theirs still gets 404" {
  with_server(() => {
    (ann, bo) = (desk_with_a_story("ann"), desk_with_a_story("bo"))
    replies = ann.ask_at_once(4, round_trip * 2, () => {
      expect bo.used_by(ann.client).get("/warnings").status() == 404
      expect ann.put("/scenes/loft", `{"text":""}`).status() == 204
    })

    expect replies.all(reply => reply.status() == 200)
  })
}

test "a report is refused if its editor was dismissed, or their token replaced, while it waited" {
  is_removed = each(true, false)
  with_server(() => {
    ann = desk_with_a_story("ann")
    (bo, id) = ann.invite("bo", "editor")
    replies = bo.ask_at_once(4, round_trip * 8, () => {
      dismissal = if is_removed {
        ann.delete("/members/{id}")
      } else {
        admin().post("/accounts/{id}/token", "")
      }

      expect dismissal.status() < 300
    })

    expect Set.of(replies.map(reply => reply.status()))
      == Set.of([200, if is_removed { 404 } else { 401 }])
  })
}
