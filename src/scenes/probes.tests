// Where probes disagree with the model, and the reviews of that.
import server/scenarios
import ../scenes {
  add_north_probe, agronomist, daily_liters, evaporation, field_worker, lay_out_dry_days,
  lay_out_example, manager, measure, moisture, post, rain, remove_measurement, report,
  set_up_disagreement, with_server,
}

with scenarios

test "a probe's last reading of a complete day is compared with the model" {
  with_server(() => {
    set_up_disagreement()
    expect post("north-probe", moisture("02T18:00", 55)).status() == 200
    expect post("north-probe", moisture("02T18:00", 56)).status() == 409
    listed = agronomist().get("/disagreements")
    expect listed.int_at("disagreements.size") == 1
    expect listed.text_at("disagreements.0.day") == "2027-02-02"
    expect listed.json_at("disagreements.0.comparison")
      == `{"probe_percent":55.0,"opening_percent":90.0,"closing_percent":80.0}`
    expect agronomist().get("/blocks/north/account").int_at("total.closing_liters") == 80_000

    lenient = `{"capacity_liters":100000,"probe_tolerance_percent":25}`
    expect agronomist().put("/blocks/north/soils/2027-02-01", lenient).status() == 200
    expect agronomist().get("/disagreements").int_at("disagreements.size") == 0
  })
}

test "a probe is compared with percents that are rounded down to a tenth" {
  with_server(() => {
    lay_out_example()
    add_north_probe()
    report("hill", evaporation("04", 3.808))
    expect daily_liters("closing")[0] == 430_960
    report("north-probe", moisture("04T20:00", 33))
    expect agronomist().get("/disagreements").int_at("disagreements.size") == 0

    report("north-probe", moisture("04T21:00", 32.9))
    listed = agronomist().get("/disagreements")
    expect listed.int_at("disagreements.size") == 1
    expect listed.json_at("disagreements.0.comparison")
      == `{"probe_percent":32.9,"opening_percent":45.0,"closing_percent":43.0}`
  })
}

test "a review settles a disagreement until its figures change" {
  with_server(() => {
    set_up_disagreement()
    path = "/probes/north-probe/reviews/2027-02-02"
    verdict = `{"verdict":"model_is_wrong","note":"gravel under row 9"}`
    expect agronomist().get("/disagreements").int_at("unreviewed") == 1
    expect manager().put(path, verdict).status() == 403
    for day in ["2027-02-01", "2199-12-31"] {
      expect agronomist().put(path.replace("2027-02-02", day), verdict).text_at("error")
        == "no_disagreement"
    }

    expect agronomist().put(path.replace("north-probe", "pump"), verdict).status() == 404
    expect agronomist().put(path, verdict).status() == 201
    settled = field_worker().get("/disagreements")
    expect settled.int_at("unreviewed") == 0
      and settled.text_at("disagreements.0.review.by") == "alonso"

    report("hill", rain("02T12:00", 1))
    expect agronomist().get("/disagreements").json_at("disagreements.0.review") == "null"
    expect agronomist().get("/probes/north-probe/reviews").text_at("reviews.0.note")
      == "gravel under row 9"
    expect agronomist().put(path, verdict).status() == 200
    expect agronomist().get("/disagreements").int_at("unreviewed") == 0
  })
}

test "probes are compared with the corrected closing, and a review outlasts a measurement" {
  with_server(() => {
    lay_out_dry_days(["04", "05", "06"])
    add_north_probe()
    for day in ["04", "05"] { report("north-probe", moisture("{day}T20:00", 20)) }
    verdict = `{"verdict":"model_is_wrong"}`
    expect agronomist().put("/probes/north-probe/reviews/2027-02-04", verdict).status() == 201
    reviewed = agronomist().get("/disagreements")
    expect reviewed.int_at("disagreements.size") == 2
    expect reviewed.text_at("disagreements.0.review.verdict") == "model_is_wrong"

    expect measure("04", 22).status() == 201
    expect daily_liters("closing") == [220_000, 188_000, 156_000]
    expect agronomist().get("/disagreements").int_at("disagreements.size") == 0
    expect agronomist().get("/probes/north-probe/reviews").text_at("reviews.0.day") == "2027-02-04"

    expect remove_measurement("04").status() == 204
    expect agronomist().get("/disagreements").body == reviewed.body
  })
}
