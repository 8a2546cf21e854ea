// Who may see a record or delete an account, and how tutors are appointed and dismissed.
import tasks
import server/scenarios { day, wait }
import /src/main { with_server }
import ./helpers {
  Member, appoint, check, dismiss, log_in, post_words, record, restart_with_head, save_lesson,
  sign_up,
}

with scenarios

test "a record is seen by its student and by whoever is a tutor now" {
  with_server(() => {
    (head, ann, bo) = (log_in("head"), sign_up("ann"), sign_up("bo"))
    path = "/students/{ann.id}/lessons"
    save_lesson(head, "e", "+drop_e")
    expect ann.get(path).status() == 200 and bo.get(path).status() == 404
    expect record(ann, ann, "e").status() == 403 and bo.get("/members").status() == 403

    expect appoint(bo, bo).status() == 403
    expect appoint(head, bo).status() == 204
    expect record(bo, ann, "e").status() == 200 and bo.get(path).int_at("items.size") == 1
    expect bo.get("/members").contains(ann.id)
    expect appoint(bo, ann).status() == 403
    expect dismiss(bo, ann).status() == 403

    expect dismiss(head, bo).status() == 204
    expect bo.get(path).status() == 404
  })
}

test "a token that has logged out no longer opens the record" {
  with_server(() => {
    ann = sign_up("ann")
    expect ann.get("/students/{ann.id}/lessons").status() == 200
      and check(ann, "", ann.id).status() == 200
    _ = ann.post("/logout", "")
    expect ann.get("/students/{ann.id}/lessons").status() == 401
      and check(ann, "", ann.id).status() == 401
  })
}

test "a request that's still arriving when its head tutor is dismissed shows no record" {
  with_server(() => {
    (head, ann) = (log_in("head"), sign_up("ann"))
    restart_with_head("second")
    second = log_in("second")

    (method, path) =
      each([("POST", "/students/{ann.id}/check"), ("GET", "/students/{ann.id}/lessons")])
    statuses = tasks.map_index(2, i => {
      if i == 0 {
        return head.client.with_slow_body(1s).call(method, path, `{"passage":"ship"}`).status()
      }

      wait(500ms)
      dismiss(second, head).status()
    })

    expect statuses == [404, 204]
  })
}

test "an old session needs the password to delete the account" {
  with_server(() => {
    ann = sign_up("ann")
    wait(day)
    expect ann.delete("/me").status() == 403
    expect ann.client.call("DELETE", "/me", `{"password":"ann password"}`).status() == 204
  })
}

test "a head tutor can dismiss an earlier one, and never a later one" {
  with_server(() => {
    (head, ann) = (log_in("head"), sign_up("ann"))
    for name in ["second", "third", "third"] { restart_with_head(name) }
    (second, third) = (log_in("second"), log_in("third"))

    for (earlier, later) in [(head, second), (second, third)] {
      expect dismiss(earlier, later).status() == 403 and appoint(earlier, later).status() == 403
    }

    expect head.get("/students/{ann.id}/lessons").status() == 200
    expect dismiss(second, head).status() == 204
    expect dismiss(third, second).status() == 204

    if each(false, true) { restart_with_head("head") }
    expect head.get("/students/{ann.id}/lessons").status() == 404
    expect head.get("/lessons").status() == 403
    expect head.get("/students/me/lessons").status() == 200
  })
}

test "a tutor stays one when the head tutor who appointed them is dismissed" {
  with_server(() => {
    (head, ann, bo) = (log_in("head"), sign_up("ann"), sign_up("bo"))
    expect appoint(head, bo).status() == 204
    restart_with_head("second")
    second = log_in("second")
    expect dismiss(second, head).status() == 204

    listed = second.get("/members")
    standings = List.filled_by(listed.int_at("items.size"), i => {
      "{listed.text_at("items.{i}.name")} {listed.json_at("items.{i}.is_tutor")}"
    })

    expect standings.sorted() == ["ann false", "bo true", "head false", "second true"]
    expect bo.get("/students/{ann.id}/lessons").status() == 200
  })
}

fn restart_warns(name: Str) -> Bool {
  since = scenarios.checkpoint()
  restart_with_head(name)
  since.was_logged("no working admin")
}

test "a restart warns about HEAD_TUTOR only if they're no longer a head tutor" {
  with_server(() => {
    head = log_in("head")
    for name in ["head", "second", "second", "HEAD"] { expect not restart_warns(name) }
    expect dismiss(log_in("second"), head).status() == 204
    expect restart_warns("head")
  })
}

type Head = head | second | third | fourth
type Standing = head_tutor | tutor | member
type Turn = restart_as(Head) | appoint(Head, Head) | dismiss(Head, Head) | leave(Head)
type Turns = List<Turn> where it.size <= 10
data Account { member: Member, standing: Standing }

test "whoever comes and goes, head tutors rank in the order that they were added" (turns: Turns) {
  with_server(() => {
    ann = sign_up("ann")
    var added = List<Head>(), accounts = Map<Head, Account>()
    opening: List<Turn> = [:restart_as(:head), :restart_as(:second)]
    closing: List<Turn> = [:restart_as(:fourth)] + Head.all.map(each => Turn.dismiss(:fourth, each))
    for turn in opening + turns + closing {
      match turn {
        :restart_as(name) => {
          restart_with_head(name.name)
          if not added.has(name) {
            added.push(name)
            accounts[name] = Account { member: log_in(name.name), standing: :head_tutor }
          }
        }
        :appoint(by, whom) | :dismiss(by, whom) => {
          caller = accounts.get(by) else continue
          edit other = accounts.get(whom) else continue
          is_earlier = added.find(whom) is some(at) and added[at + 1..].has(by)
          may = caller.standing is :head_tutor and (other.standing is not :head_tutor or is_earlier)
          reply = if turn is :appoint(_, _) {
            appoint(caller.member, other.member)
          } else {
            dismiss(caller.member, other.member)
          }

          expect reply.status() == if may { 204 } else { 403 }
          if may {
            other.standing = if turn is :appoint(_, _) { :tutor } else { :member }
          }
        }
        :leave(name) => {
          account = accounts.swap_remove(name) else continue
          expect account.member.delete("/me").status() == 204
        }
      }

      for _, account in accounts {
        statuses = [
          account.member.get("/students/{ann.id}/lessons").status(),
          check(account.member, "ship", ann.id).status(),
          post_words(account.member, "Ship=SH.IH.P").status(),
        ]
        expect statuses
          == if account.standing is :member { [404, 404, 403] } else { [200, 200, 200] }
      }
    }
  })
}
