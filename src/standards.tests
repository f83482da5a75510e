import server/scenarios
import ./bodies { mag_standard, StandardBody }
import ./scene { log_in, refusal, sign_up, with_server }

with scenarios

test "an instructor defines a standard, and a student can't" {
  with_server(() => {
    reply = log_in("head").define(mag_standard)
    expect reply.status() == 201
    expect reply.json_at("qualifies.thickest") == `{"percent":200}`
    expect sign_up("ann").define(mag_standard).status() == 403
  })
}

test "a standard has to qualify for its own test piece" {
  with_server(() => {
    head = log_in("head")
    slips = [
      StandardBody { ..mag_standard, processes: ["mig"] },
      StandardBody { ..mag_standard, positions: ["flat"] },
      StandardBody { ..mag_standard, thinnest: `{"mm":3.01}` },
      StandardBody { ..mag_standard, thinnest: `{"percent":101}` },
      StandardBody { ..mag_standard, thickest: `{"percent":99}` },
      StandardBody { ..mag_standard, thickest: `{"mm":11.99}` },
    ]

    for slip in slips { expect refusal(head.define(slip)) == "400 piece_not_covered" }
  })
}

test "a standard's values are checked as they come in" {
  with_server(() => {
    head = log_in("head")
    slips = [
      StandardBody { ..mag_standard, min_mm: 13 },
      StandardBody { ..mag_standard, thinnest: `{"mm":0}` },
      StandardBody { ..mag_standard, thinnest: `{"mm":2.999}` },
      StandardBody { ..mag_standard, lapse_days: 0 },
      StandardBody { ..mag_standard, processes: ["mag", "glue"] },
    ]

    for slip in slips { expect head.define(slip).status() == 400 }
  })
}

test "a retired standard takes no more pieces, and what it gave stays current" {
  with_server(() => {
    (head, ann) = (log_in("head"), sign_up("ann"))
    id = head.define(mag_standard).text_at("id")
    expect head.judge_piece(ann, id, "10").status() == 201
    expect ann.post("/standards/{id}/retirement").status() == 403
    expect head.post("/standards/{id}/retirement").status() == 204
    expect ann.get("/standards").json_at("items.0.is_retired") == "true"
    expect refusal(head.judge_piece(ann, id, "10")) == "409 retired"
    expect ann.qualifications().text_at("items.0.status") == "current"
  })
}
