// The customer's screen.
import test_tabs { BrowserTab, css, open_tab }
import server/scenarios { becomes_true, wait }
import ./deliveries
import ./main { play }
import ./models
import ./survey
import ./helpers/accounts { join_by_form, joined }
import ./helpers/trials { deliver, delivery_to, open_shop, send_back }

fn fill_in(tab: BrowserTab) {
  for choice in ["Fairly unhappy", "Too firm", "Not sure"] { tab.click(choice) }
  tab.type("Anything else? (optional)", "My shoulder aches.")
}

test "a customer joins, answers what's due, and staff read the same answers"
    with scenarios, test_tabs {
  play(() => {
    (admin, cloud) = open_shop()
    id = deliver(admin, "ann", cloud, "2027-02-20")
    tab = open_tab("/")
    join_by_form(tab, "ann")
    expect tab.is_visible("Night 9 of 100") and tab.is_visible("One week in")
    expect tab.is_visible("You can answer until the end of Friday, March 5, 2027.")
    fill_in(tab)
    tab.click("Send my answers")
    expect tab.is_visible(
      "Nothing is due now. Your next questionnaire opens on Monday, March 22, 2027."
    )

    for reader in [tab, admin.open_tab("/deliveries/{id}")] {
      expect reader.texts(css(".steps .marked")) == ["Unhappy", "Not yet", "Not yet"]
      expect reader.texts(css(".steps dd")) == ["Fairly unhappy", "Too firm", "Not sure"]
      expect reader.texts(css(".steps blockquote")) == ["My shoulder aches."]
    }
  })
}

test "a customer is shown each stage's own questionnaire, and what they missed"
    with scenarios, test_tabs {
  play(() => {
    (admin, cloud) = open_shop()
    tab = joined("ann").open_tab("/")
    expect tab.has_text(css(".empty"), "once we've recorded its delivery")
    (delivered_on, question, marks) = each(
      ("2027-01-30", "Do you wake up rested most mornings?", "Missed, Due, Not yet"),
      ("2026-11-21", "Would you buy this mattress again?", "Missed, Missed, Due"),
      ("2026-11-20", "That's all of the questionnaires. Sleep well.", "Missed, Missed, Missed"),
      ("2027-03-01", "The first night is tonight", "Not yet, Not yet, Not yet"),
    )
    _ = deliver(admin, "ann", cloud, delivered_on)
    expect becomes_true(5s, () => tab.is_visible(question))
    expect tab.texts(css(".steps .marked")).join(", ") == marks
  })
}

test "a questionnaire isn't sent until its three questions are answered" with scenarios, test_tabs {
  play(() => {
    ((admin, cloud), ann) = (open_shop(), joined("ann"))
    _ = deliver(admin, "ann", cloud, "2027-02-20")
    tab = ann.open_tab("/")
    tab.click("Very happy")
    tab.click("Send my answers")
    expect ann.send(Server.survey.mine())[0].steps[0].answer is none
    expect tab.is_checked("Very happy")
  })
}

test "an answer arrives once, whatever the network does" with scenarios, test_tabs {
  play(() => {
    ((admin, cloud), ann) = (open_shop(), joined("ann"))
    _ = deliver(admin, "ann", cloud, "2027-02-20")
    tab = ann.open_tab("/")
    fill_in(tab)
    tab.set_network(each(:lost_request(1), :lost_reply(1), :repeat(5s)))
    tab.click("Send my answers")
    wait(45s)
    expect tab.texts(css(".steps dd")) == ["Fairly unhappy", "Too firm", "Not sure"]
    expect not tab.has_text(css("body"), "already answered")
  })
}

test "a customer is told if a return overtakes their answer" with scenarios, test_tabs {
  play(() => {
    ((admin, cloud), ann) = (open_shop(), joined("ann"))
    id = deliver(admin, "ann", cloud, "2027-02-20")
    tab = ann.open_tab("/")
    fill_in(tab)
    tab.set_network(:late_request(2s))
    tab.click("Send my answers")
    send_back(admin, id, "2027-03-01")
    expect becomes_true(10s, () => tab.has_text(css("body"), "This mattress has been returned"))
    expect becomes_true(10s, () => tab.count(css("form")) == 0)
    expect tab.texts(css(".steps .marked")) == ["Returned", "Returned", "Returned"]
  })
}

test "with two mattresses due, each form answers for its own" with scenarios, test_tabs {
  play(() => {
    ((admin, cloud), ann) = (open_shop(), joined("ann"))
    _ = deliver(admin, "ann", cloud, "2027-02-20")
    dune = delivery_to("ann", admin.send(Server.models.add("Dune")), "2027-01-30")
    _ = admin.send(Server.deliveries.record(deliveries.Delivery { ..dune, order: "2" }))
    tab = ann.open_tab("/")
    for choice in ["Very happy", "Too soft", "Yes"] {
      tab.click(css("[aria-label=Cloud] label", text: choice))
    }

    for choice in ["Very unhappy", "Too firm", "Not sure"] {
      tab.click(css("[aria-label=Dune] label", text: choice))
    }

    tab.click(css("[aria-label=Dune] button"))
    tab.click(css("[aria-label=Cloud] button"))
    expect tab.texts(css(".steps .marked"))
      == ["Happy", "Not yet", "Not yet", "Missed", "Unhappy", "Not yet"]
  })
}

test "a questionnaire that's left open past its window says that it was missed"
    with scenarios, test_tabs {
  play(() => {
    ((admin, cloud), ann) = (open_shop(), joined("ann"))
    _ = deliver(admin, "ann", cloud, "2027-02-16")
    wait(14h + 58m)
    tab = ann.open_tab("/")
    fill_in(tab)
    wait(2m)
    expect becomes_true(10s, () => tab.count(css("form")) == 0)
    expect tab.texts(css(".steps .marked")) == ["Missed", "Not yet", "Not yet"]
  })
}

test "staff who have a mattress on trial can answer for it" with scenarios, test_tabs {
  play(() => {
    (admin, cloud) = open_shop()
    _ = deliver(admin, "admin", cloud, "2027-02-20")
    tab = admin.open_tab("/results")
    tab.click("My trial")
    fill_in(tab)
    tab.click("Send my answers")
    expect tab.texts(css(".steps .marked")) == ["Unhappy", "Not yet", "Not yet"]
  })
}
