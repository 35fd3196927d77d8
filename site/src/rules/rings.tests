import ./brief { Brief }
import ./helpers { assumption, count, marked }
import ./meaning { Meaning, Relationship }
import ./sql { written }

// Each of `from` has this many of `to`.
fn needing(from: Str, verb: Str, how_many: Str, to: Str) -> List<Meaning> {
  link = Relationship { from, verb, to }
  [:thing(from), :thing(to), :relationship(link), count(:forward(link), how_many)]
}

fn alterations(brief: Brief) -> List<Text> {
  written(brief).lines().filter(line => line.starts_with("ALTER")).map(line => "{line}")
}

const deferred = " DEFERRABLE INITIALLY DEFERRED;  -- Rule: Ring of keys"

test "two tables that require each other have both keys deferred, until one key is optional" {
  working = needing("employee", "work in", "exactly one", "department")
  brief = marked(working + needing("department", "be run by", "exactly one", "employee"))
  expect written(brief).contains("department_id INTEGER NOT NULL")
  expect written(brief).contains("employee_id INTEGER NOT NULL")
  expect alterations(brief) == [
    "ALTER TABLE employee ADD FOREIGN KEY (department_id) REFERENCES department (id){deferred}",
    "ALTER TABLE department ADD FOREIGN KEY (employee_id) REFERENCES employee (id){deferred}",
  ]

  loosened = marked(working + needing("department", "be run by", "none or one", "employee"))
  expect alterations(loosened) == [
    "ALTER TABLE employee ADD FOREIGN KEY (department_id) REFERENCES department (id);",
    "ALTER TABLE department ADD FOREIGN KEY (employee_id) REFERENCES employee (id);",
  ]
}

test "a ring through three tables is deferred, and a key that only leads into it isn't" {
  brief = marked(
    needing("team", "have", "exactly one", "coach")
      + needing("coach", "join", "exactly one", "club")
      + needing("club", "field", "exactly one", "team")
      + needing("player", "play for", "exactly one", "team")
  )

  expect alterations(brief) == [
    "ALTER TABLE team ADD FOREIGN KEY (coach_id) REFERENCES coach (id){deferred}",
    "ALTER TABLE coach ADD FOREIGN KEY (club_id) REFERENCES club (id){deferred}",
    "ALTER TABLE club ADD FOREIGN KEY (team_id) REFERENCES team (id){deferred}",
    "ALTER TABLE player ADD FOREIGN KEY (team_id) REFERENCES team (id);",
  ]
}

test "a required key to its own table is deferred, and an optional one beside it isn't" {
  brief = marked(
    needing("clerk", "obey", "exactly one", "clerk")
      + needing("clerk", "help", "at most one", "clerk")
  )

  expect alterations(brief) == [
    "ALTER TABLE clerk ADD FOREIGN KEY (obey_clerk_id) REFERENCES clerk (id){deferred}",
    "ALTER TABLE clerk ADD FOREIGN KEY (help_clerk_id) REFERENCES clerk (id);",
  ]
}

test "a ring says that it rests on an assumption only if it would be none without" {
  running = Relationship { from: "shop", verb: "be run by", to: "clerk" }
  var brief = marked(
    needing("clerk", "work in", "exactly one", "shop")
      + needing("boss", "obey", "exactly one", "boss")
      + [:relationship(running)]
  )
  brief.put_assumption(assumption(:forward(running), "one"))
  brief.put_assumption(
    assumption(:backward(Relationship { from: "boss", verb: "obey", to: "boss" }), "several")
  )
  expect alterations(brief).map(line => "{line.cut_text(deferred).1 else "not deferred"}")
    == [". The ring rests on an assumption", ". The ring rests on an assumption", ""]
}
