import server/scenarios
import ./scene { log_in, mag_standard, refusal, sign_up, with_server }

with scenarios

test "an instructor defines a standard, and a student can't" {
  with_server(() => {
    reply = log_in("head").post("/standards", mag_standard)
    expect reply.status() == 201
    expect reply.json_at("qualifies.thickest") == `{"percent":200}`
    expect sign_up("ann").post("/standards", mag_standard).status() == 403
  })
}

test "a standard has to qualify for its own test piece" {
  with_server(() => {
    head = log_in("head")
    slips = [
      (`["mag","mig"]`, `["mig"]`),
      (`["flat","vertical_up"]`, `["flat"]`),
      (`{"mm":3}`, `{"mm":3.01}`),
      (`{"mm":3}`, `{"percent":101}`),
      (`{"percent":200}`, `{"percent":99}`),
      (`{"percent":200}`, `{"mm":11.99}`),
    ]

    for (right, wrong) in slips {
      reply = head.post("/standards", mag_standard.replace(right, wrong))
      expect refusal(reply) == "400 piece_not_covered"
    }
  })
}

test "a standard's values are checked as they come in" {
  with_server(() => {
    head = log_in("head")
    slips = [
      (`"min_mm":3`, `"min_mm":13`),
      (`{"mm":3}`, `{"mm":0}`),
      (`{"mm":3}`, `{"mm":2.999}`),
      (`"lapse_days":10`, `"lapse_days":0`),
      (`"mig"`, `"glue"`),
    ]

    for (right, wrong) in slips {
      expect head.post("/standards", mag_standard.replace(right, wrong)).status() == 400
    }
  })
}

test "a retired standard takes no more pieces, and what it gave stays current" {
  with_server(() => {
    (head, ann) = (log_in("head"), sign_up("ann"))
    id = head.post("/standards", mag_standard).text_at("id")
    expect head.judge_piece(ann, id, "10").status() == 201
    expect ann.post("/standards/{id}/retirement").status() == 403
    expect head.post("/standards/{id}/retirement").status() == 204
    expect ann.get("/standards").json_at("items.0.is_retired") == "true"
    expect refusal(head.judge_piece(ann, id, "10")) == "409 retired"
    expect ann.qualifications().text_at("items.0.status") == "current"
  })
}
