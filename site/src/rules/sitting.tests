import random
import ./samples { random_call }

fn friday_with(entries: Str) -> Sitting? {
  Sitting.from_text(`{"evening":"friday","seed":12,"entries":[` + entries + "]}")
}

test "a journal has each minute and each call, in order" {
  var sitting = Sitting(:friday, 12)
  for entry in [Entry.tick, :call(:drop(0)), :call(:hold(2, true)), :call(:rush(none)), :tick] {
    expect sitting.play(entry)
  }

  entries = `"tick",{"call":{"drop":0}},{"call":{"hold":[2,true]}},{"call":{"rush":null}},"tick"`
  expect sitting.to_text().contains("[{entries}]")
  expect friday_with(entries) == sitting
}

test "a journal from before there were retakes is an ordinary service" {
  expect friday_with(`"tick"`)?.is_retake() == false
}

test "text that isn't a journal opens nothing" {
  text = each(
    "",
    "null",
    `{}`,
    `{"evening":"friday","seed":12}`,
    `{"evening":"friday","seed":12,"entries":["ti`,
    `{"evening":"monday","seed":12,"entries":[]}`,
    `{"evening":"friday","seed":-1,"entries":[]}`,
    `{"evening":"friday","seed":12,"entries":[],"last_score":101}`,
  )
  expect Sitting.from_text(text) is none
}

// At 7:00 nothing has been started, and only tables 1 and 2 have ordered.
test "a call that couldn't have been made opens nothing" {
  call = each(
    `{"drop":0}`,
    `{"drop":-1}`,
    `{"drop":999}`,
    `{"rush":3}`,
    `{"hold":[99,true]}`,
    `{"send_now":[0,"mains"]}`,
    `{"sell_out":"lobster"}`,
    `{"fire":-1}`,
    `{"fire":999}`,
  )
  expect friday_with(`{"call":` + call + "}") is none
  expect friday_with(`{"call":{"send_now":[2,"mains"]}}`) is not none
}

test "a dish is in the journal as fired once, however often it's pressed" {
  var sitting = Sitting(:friday, 12)
  expect sitting.play(:call(:fire(0))) and not sitting.play(:call(:fire(0)))
  entry = `{"call":{"fire":0}}`
  expect friday_with(entry) == sitting and friday_with("{entry},{entry}") is none
}

test "a journal can't go on after closing" {
  var sitting = Sitting(:early, 7)
  sitting.play_to_end()
  text = sitting.to_text()
  expect Sitting.from_text(text)?.service.now() == 52
  expect Sitting.from_text(text.replace("]", each(`,"tick"]`, `,{"call":{"rush":1}}]`))) is none
}

fn has_button(call: Call, service: Service) -> Bool {
  match call {
    :rush(some(table)) | :hold(table, _) | :send_now(table, _) =>
      service.tickets.any(it => it.table == table)
    :drop(id) => service.kitchen.plates[id].stage(service.now()) is :cooking | :on_pass
    :fire(id) => service.can_fire(id)
    else => true
  }
}

test "a service that's reopened again and again is the same as one that never was" (
  evening: Evening,
  seed: Seed,
) {
  set_time_limit(120s)
  var unbroken = evening.open(seed), sitting = Sitting(evening, seed), rng = random.new(seed)
  while not unbroken.is_over() {
    if rng.chance(0.4) {
      call = random_call(edit rng, unbroken)
      if sitting.play(:call(call)) {
        unbroken.answer(call)
      } else {
        expect not has_button(call, unbroken)
      }
    } else {
      expect sitting.play(:tick)
      unbroken.tick()
    }

    if rng.chance(0.05) or unbroken.is_over() {
      sitting = Sitting.from_text(sitting.to_text()) else panic("it didn't reopen")
      expect sitting.service == unbroken
    }
  }
}
