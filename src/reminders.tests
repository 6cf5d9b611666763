import server/scenarios { Checkpoint, PeerResponse, checkpoint, kill, set_peer, start, wait }
import ../share/counting { Tally }
import ./main { play, play_in }
import ./people
import ./helpers/accounts { id_of, joined, send_invitation, signed_in }
import ./helpers/files { file_of }
import ./helpers/importing { import_text, imported, undo }
import ./helpers/stories { unhappy_ann }
import ./helpers/trials {
  correct_with, day, deliver, id_of_order, open_shop, rate, reassign, remove_delivery, send_back,
  take_back_return, tallies,
}

fn letters_to(name: Str, since: Checkpoint) -> List<Text> {
  since.outgoing_calls("MAIL {name}@example.com").map(call => call.body)
}

test "a customer gets one mail for each window, on its first morning" with scenarios {
  // 09:00 in Berlin is 08:00 UTC, so an hour less than a day from now.
  play_in("Europe/Berlin", () => {
    ((admin, cloud), since) = (open_shop(), checkpoint())
    _ = deliver(admin, "ann", cloud, "2027-02-23")
    wait(22h + 55m)
    expect letters_to("ann", since).is_empty()
    wait(10m)
    expect letters_to("ann", since).size == 1
    kill()
    start([])
    wait(24h * 120)
    [week, month, three_months] = letters_to("ann", since) else panic("there should be three")
    expect week.contains("your Cloud?") and week.contains("https://app.example")
    expect week.contains("Monday, March 8") and month.contains("Wednesday, April 7")
    expect three_months.contains("Thursday, June 3")
  })
}

test "nobody is asked once they've answered or returned, or for a removed delivery" with scenarios {
  play_in("America/Chicago", () => {
    ((admin, cloud), ann) = (open_shop(), joined("ann"))
    since = checkpoint()
    [anns, bos, cys, _] =
      ["ann", "bo", "cy", "di"].map(name => deliver(admin, name, cloud, "2027-02-23")) else never
    send_back(admin, bos, "2027-03-01")
    remove_delivery(admin, cys)

    // Ann answers in the night, before her mail would go.
    wait(23h)
    ann.send(rate(anns, :week, :very_unhappy))
    wait(24h)
    expect ["ann", "bo", "cy", "di"].map(name => letters_to(name, since).size) == [0, 0, 0, 1]
  })
}

test "a correction that makes a questionnaire due sends its mail at once" with scenarios {
  play(() => {
    ((admin, cloud), since) = (open_shop(), checkpoint())
    id = deliver(admin, "amy", cloud, "2027-03-01")
    correct_with(admin, id, it => { it.delivered_on = day("2027-02-20") })
    wait(1m)
    reassign(admin, id, "ann")
    wait(1m)
    correct_with(admin, id, it => { it.name = "Ann Lee" })
    wait(1m)
    expect letters_to("amy", since).size == 1 and letters_to("ann", since).size == 1
  })
}

test "a mail waits for the relay for as long as its window is open" with scenarios {
  play(() => {
    (admin, cloud) = open_shop()
    set_peer("smtp", each(:down, :status(550)))
    _ = deliver(admin, "ann", cloud, "2027-01-30")
    wait(24h * 12)
    since = checkpoint()
    set_peer("smtp", :ok)
    wait(2h)
    expect letters_to("ann", since).size == 1
  })
}

test "a customer is still asked if a mistaken return is taken back" with scenarios {
  play(() => {
    ((admin, cloud), since) = (open_shop(), checkpoint())
    id = deliver(admin, "ann", cloud, "2027-02-23")
    wait(8h)
    send_back(admin, id, "2027-03-01")
    wait(18h)
    expect letters_to("ann", since).is_empty()
    take_back_return(admin, id)
    wait(1h)
    expect letters_to("ann", since).size == 1
  })
}

test "a delivery that's imported with a return is emailed only if that's taken back"
    with scenarios {
  play(() => {
    ((admin, _), since, is_taken_back) = (open_shop(), checkpoint(), each(false, true))
    import_text(admin, file_of(["1,Ann,ann@example.com,Cloud,2027-02-22,2027-02-27,"]))
    wait(23h)
    expect letters_to("ann", since).is_empty()
    if is_taken_back { take_back_return(admin, id_of_order(admin, "1")) }

    wait(24h * 120)
    expect letters_to("ann", since).size == if is_taken_back { 3 } else { 0 }
  })
}

test "a correction while the relay is down doesn't double the mail" with scenarios {
  play(() => {
    ((admin, cloud), since) = (open_shop(), checkpoint())
    set_peer("smtp", :down)
    id = deliver(admin, "amy", cloud, "2027-01-30")
    wait(1m)
    reassign(admin, id, "ann")
    wait(1m)
    set_peer("smtp", :ok)
    wait(2h)
    expect letters_to("amy", since).is_empty() and letters_to("ann", since).size == 1
  })
}

// ## Disabled accounts

test "a disabled customer's mail is held back, and goes once when they're enabled" with scenarios {
  play(() => {
    (ann, since) = (unhappy_ann(), checkpoint())
    _ = ann.admin.send(Server.people.set_disabled(ann.account_id, true))
    wait(24h * 25)
    expect letters_to("ann", since).is_empty()

    _ = ann.admin.send(Server.people.set_disabled(ann.account_id, false))
    wait(1h)
    expect letters_to("ann", since).size == 1
    for is_disabled in [true, false] {
      _ = ann.admin.send(Server.people.set_disabled(ann.account_id, is_disabled))
      wait(2h)
    }

    expect letters_to("ann", since).size == 1
    signed_in("ann").send(rate(ann.trial_id, :month, :very_unhappy))
  })
}

test "a customer who is disabled for a whole window is silent there, and is asked at the next"
    with scenarios {
  play(() => {
    (ann, since) = (unhappy_ann(), checkpoint())
    _ = ann.admin.send(Server.people.set_disabled(ann.account_id, true))

    // April 7 is her night 44, and May 23 is her night 90.
    wait(24h * 37)
    admin = signed_in("admin")
    expect tallies(admin) == [Tally { unhappy: 1 }, Tally { silent: 1 }, Tally {}]
    _ = admin.send(Server.people.set_disabled(ann.account_id, false))
    wait(24h * 46 - 1h)
    expect letters_to("ann", since).is_empty()
    wait(2h)
    expect letters_to("ann", since).size == 1
    expect since.outgoing_calls("MAIL ann@example.com")[0].contains("Three months in")
  })
}

// ## Whatever happens on the way

type Mishap =
  | relay_stops
  | relay_refuses
  | relay_recovers
  | return_or_take_back
  | import_with_return
  | import_without_return
  | undo_import
  | new_address
  | disable_or_enable
  | withdraw
  | restart
  | half_a_day
  | four_days

type Mishaps = List<Mishap> where it.size <= 10

// One trial, as NOTES.md describes it. Hours are counted from midnight on the scene's first day.
type Mailing {
  id: Text,
  first_night: Int,
  hour: Int = 9,
  moves: Int = 0,
  imports: Int = 0,
  last_import: (Text, Int)? = none,  // its id and its hour, until it's undone
  returned_at_hour: Int? = none,
  returned_by_import: Text? = none,
  account_id: Text? = none,
  is_disabled: Bool = false,
}

fn Mailing.customer(self) -> Text { "c{@moves}" }

fn Mailing.due_stage(self) -> Str? {
  if @returned_at_hour is not none { return none }
  match @first_night + @hour / 24 {
    7..=13 => "One week"
    30..=43 => "One month"
    90..=100 => "Three months"
    else => none
  }
}

fn Mailing.pause(edit self, hours: Int) {
  wait(1h * hours)
  @hour += hours
}

fn Mailing.toggle_return(edit self) {
  admin = signed_in("admin")
  recorded_at = @returned_at_hour else {
    send_back(admin, @id, "2027-03-01")
    @returned_at_hour = @hour
    return
  }

  if @hour - recorded_at < 24 {
    take_back_return(admin, @id)
    (@returned_at_hour, @returned_by_import) = (none, none)
  }
}

// The file still has the first address. Its other row is new, so that it can be confirmed.
fn Mailing.import_again(edit self, has_return: Bool) {
  @imports += 1
  id = imported(
    signed_in("admin"),
    file_of([
      "N-c0,c0,c0@example.com,Cloud,2027-02-22,{if has_return { "2027-03-01" } else { "" }},",
      "{@imports},Old,old@example.com,Cloud,2026-01-01,,",
    ]),
  )
  @last_import = (id, @hour)
  if has_return and @returned_at_hour is none {
    (@returned_at_hour, @returned_by_import) = (@hour, id)
  }
}

fn Mailing.undo_last_import(edit self) {
  (id, hour) = @last_import.take() else return
  if @hour - hour >= 24 { return }
  undo(signed_in("admin"), id)
  if @returned_by_import == id { (@returned_at_hour, @returned_by_import) = (none, none) }
}

// An invitation gives the customer an account, even while no mail can be sent.
fn Mailing.toggle_disabled(edit self) {
  (admin, name) = (signed_in("admin"), @customer())
  if @account_id is none { send_invitation(admin, name, :customer) }

  id = id_of(admin, name)
  _ = admin.send(Server.people.set_disabled(id, not @is_disabled))
  (@account_id, @is_disabled) = (id, not @is_disabled)
}

fn Mailing.letters(self, since: Checkpoint, subject: Str) -> Int {
  since.outgoing_calls("MAIL {@customer()}@example.com").count(letter => letter.contains(subject))
}

fn set_relay(response: PeerResponse) { set_peer("smtp", response, optional: true) }

fn Mailing.suffer(edit self, mishap: Mishap) {
  (was_disabled, since) = (@is_disabled, checkpoint())
  match mishap {
    :relay_stops => set_relay(:down)
    :relay_refuses => set_relay(:status(550))
    :relay_recovers => set_relay(:ok)
    :return_or_take_back => @toggle_return()
    :import_with_return => @import_again(has_return: true)
    :import_without_return => @import_again(has_return: false)
    :undo_import => @undo_last_import()
    :new_address => {
      @moves += 1
      reassign(signed_in("admin"), @id, @customer())
      (@account_id, @is_disabled) = (none, false)
    }
    :disable_or_enable => @toggle_disabled()
    :withdraw => {
      if @account_id is some(id) { signed_in("admin").send(Server.people.withdraw(id)) }
      (@account_id, @is_disabled) = (none, false)
    }
    :restart => start([])
    :half_a_day => @pause(12)
    :four_days => @pause(96)
  }

  wait(10s)
  if was_disabled and @is_disabled { expect @letters(since, "how are you sleeping?") == 0 }
}

fn expect_one_mail_despite(mishaps: [Mishap]) {
  play(() => {
    ((admin, cloud), since, first_night) = (open_shop(), checkpoint(), each(6, 29))
    delivered_on = day("2027-03-01").plus_days(-first_night) else never
    var mailing = Mailing { id: deliver(admin, "c0", cloud, "{delivered_on}"), first_night }
    mailing.pause(12)
    for mishap in mishaps { mailing.suffer(mishap) }

    if mailing.is_disabled { mailing.toggle_disabled() }
    set_relay(:ok)
    mailing.pause(12)
    label = mailing.due_stage() else return
    wait(1m)
    expect mailing.letters(since, "{label} in") == 1
  })
}

test "whoever has a questionnaire due has been emailed once, when the relay works again" (
  mishaps: Mishaps,
) with scenarios {
  set_time_limit(5m)
  expect_one_mail_despite(mishaps)
}

// Few generated lists have a window open while its customer is disabled.
test "whatever happens while a customer is disabled, their mail waits for them" with scenarios {
  set_time_limit(5m)
  mishap = Mishap.all[each(0..Mishap.all.size)]
  expect_one_mail_despite([:disable_or_enable, :four_days, mishap, :half_a_day])
}

test "a mail that an imported return held back goes once, if that import is undone" with scenarios {
  set_time_limit(5m)
  mishap = Mishap.all[each(0..Mishap.all.size)]
  expect_one_mail_despite([:import_with_return, :half_a_day, mishap, :undo_import])
}

test "a mail that's waiting for the relay doesn't go once its import is undone" with scenarios {
  play(() => {
    ((admin, _), since) = (open_shop(), checkpoint())
    set_peer("smtp", :down)
    id = imported(admin, file_of(["1,Ann,ann@example.com,Cloud,2027-02-22,,"]))
    wait(1m)
    undo(admin, id)
    set_peer("smtp", :ok)
    wait(24h * 120)
    expect letters_to("ann", since).is_empty()
  })
}
