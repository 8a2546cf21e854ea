// The settings that say which sound a suffix takes. drafts.tests has their effect on drafts.
import tasks
import server/scenarios { kill, start }
import /src/main { with_server }
import ./helpers {
  add_sample_course, add_sample_settings, add_sample_without_settings, log_in, post_patterns,
  set_patterns, sign_up,
}

with scenarios

const s_setting = `{"after":{"P":"S","T":"S"},"otherwise":"Z"}`

test "suffix settings survive a restart, and can be replaced and deleted" {
  with_server(() => {
    (tutor, ann) = (log_in("head"), sign_up("ann"))
    add_sample_without_settings(tutor)
    expect tutor.get("/suffix-sounds").body == `{"items":[]}`
    expect tutor.put("/suffix-sounds/-S", `{"after":{"B":"Z"},"otherwise":"S"}`).body
      == `{"suffix":"-s","after":{"B":"Z"},"otherwise":"S"}`
    add_sample_settings(tutor)

    expect ann.get("/suffix-sounds").status() == 403
    expect ann.put("/suffix-sounds/-s", s_setting).status() == 403
    expect ann.delete("/suffix-sounds/-s").status() == 403

    kill()
    start([])
    ed = `{"suffix":"-ed","after":{"T":"IH D","D":"IH D","P":"T","K":"T","F":"T","S":"T","SH":"T","CH":"T","TH":"T"},"otherwise":"D"}`
    s = `{"suffix":"-s","after":{"P":"S","T":"S","K":"S","F":"S","TH":"S"},"otherwise":"Z"}`
    expect tutor.get("/suffix-sounds").json_at("items") == "[{ed},{s}]"

    expect tutor.delete("/suffix-sounds/-s").status() == 204
    for suffix in ["-s", "ed", "-"] {
      expect tutor.delete("/suffix-sounds/{suffix}").status() == 404
    }

    expect tutor.get("/suffix-sounds").json_at("items") == "[{ed}]"
  })
}

fn setting_with_keys(count: Size) -> Text {
  `{"after":{` + List.filled_by(count, i => "\"K{i}\":\"S\"").join(",") + `},"otherwise":"Z"}`
}

test "a bad suffix setting changes nothing" {
  with_server(() => {
    tutor = log_in("head")
    add_sample_course(tutor)
    before = tutor.get("/suffix-sounds").body

    for (suffix, said) in [("-ly", "L IY"), ("sh", "SH"), ("-", "S"), ("-abcdefghi", "S")] {
      body = `{"after":{},"otherwise":"` + said + `"}`
      expect tutor.put("/suffix-sounds/{suffix}", body).status() == 400
    }

    for bad in [
      `{"after":{},"otherwise":"IH Z"}`,
      `{"after":{},"otherwise":""}`,
      `{"after":{"T":"S","S":"IH Z"},"otherwise":"Z"}`,
      `{"after":{"K S":"S"},"otherwise":"Z"}`,
      `{"after":{"":"S"},"otherwise":"Z"}`,
      `{"after":{"T":"S","T":"Z"},"otherwise":"Z"}`,
      `{"after":{}}`,
      `{"otherwise":"Z"}`,
    ] {
      expect tutor.put("/suffix-sounds/-s", bad).status() == 400
    }

    expect tutor.put("/suffix-sounds/-s", setting_with_keys(101)).status() == 400
    expect post_patterns(tutor, "-s=S").status() == 409
    expect tutor.delete("/patterns/-s").status() == 409
    expect tutor.get("/suffix-sounds").body == before

    expect tutor.put("/suffix-sounds/-s", setting_with_keys(100)).status() == 200
    expect tutor.put("/suffix-sounds/-s", setting_with_keys(0)).status() == 200
  })
}

test "a suffix keeps the sounds that its setting uses, though no lesson teaches them" {
  with_server(() => {
    tutor = log_in("head")
    set_patterns(tutor, "-s=S,Z,IH.Z")
    expect tutor.put("/suffix-sounds/-s", s_setting).status() == 200
    for left in ["-s=S,IH.Z", "-s=Z,IH.Z"] { expect post_patterns(tutor, left).status() == 409 }
    expect tutor.delete("/patterns/-s").status() == 409
    expect post_patterns(tutor, "-s=S,Z").status() == 200
    _ = tutor.delete("/suffix-sounds/-s")
    expect tutor.delete("/patterns/-s").status() == 204
  })
}

test "when one tutor deletes a suffix as another sets its sounds, only one succeeds" {
  with_server(() => {
    tutor = log_in("head")
    set_patterns(tutor, "-s=S,Z")
    statuses = simulate(only: [], () => tasks.map_index(2, i => {
      if i == 0 {
        tutor.delete("/patterns/-s").status()
      } else {
        tutor.put("/suffix-sounds/-s", s_setting).status()
      }
    }))

    expect statuses == [204, 400] or statuses == [409, 200]
  })
}
