// What a clerk is asked before documents go on the public list.
import test_tabs { BoundingBox, css }
import server/scenarios { wait }
import ./account { signed_in }
import ./main { play }
import ./office { open_office, public_titles, retitle }
import ./people { invited }

with scenarios, test_tabs

const changes = "dialog li"

fn change(accepted: Str, public: Str) -> Text {
  "Accepted as “{accepted}” Will be public as “{public}”"
}

test "a clerk confirms the title that will go public, and not the one that was accepted" {
  play(() => {
    office = open_office()
    ann = office.order_for("ann", [office.contract])
    retitle(signed_in("admin"), office.contract, "Lease for Ann Smith")
    desk = office.clerk.open_tab("/desk/{ann.id}")
    desk.click("Release Contract")
    expect desk.is_visible("Release “Lease for Ann Smith”?")
    desk.click("Yes, release")
    expect public_titles() == ["Lease for Ann Smith"]
  })
}

test "the question lists the changed titles, however far down a long order they are" {
  set_time_limit(5m)
  play(() => {
    (office, (dev, _)) = (open_office(), invited("dev", :clerk))
    ann = office.order_reports(120)
    ids = ann.stage().document_ids()
    expect ann.order().paid() == 180_000
    office.withhold(ann, ids[1])
    retitle(dev, ids[1], "Sealed file")
    retitle(dev, ids[100], "Police report on Ann Lee")
    retitle(dev, ids[119], "Park budget")

    desk = office.clerk.open_tab("/desk/{ann.id}")
    desk.click("Release all that remain")
    expect desk.is_visible("Release 119 documents?")
    expect desk.texts(css(changes))
      == [change("Report 101", "Police report on Ann Lee"), change("Report 120", "Park budget")]
    expect not desk.has_text(css("dialog"), "Sealed file")
    desk.click("Cancel")
    expect public_titles() == []

    retitle(dev, ids[100], "Report 101")
    wait(15s)
    desk.click("Release all that remain")
    expect desk.texts(css(changes)) == [change("Report 120", "Park budget")]
    desk.click("Yes, release")
    expect public_titles().size == 119 and public_titles().has("Park budget")
  })
}

fn is_inside(inner: BoundingBox, outer: BoundingBox) -> Bool {
  outer.x <= inner.x <= outer.x + outer.width - inner.width
    and outer.y <= inner.y <= outer.y + outer.height - inner.height
}

test "40 changes can be read on a phone, and one more while they're open stops the release" {
  set_time_limit(5m)
  play(() => {
    (office, (dev, _)) = (open_office(), invited("dev", :clerk))
    ann = office.order_reports(40)
    ids = ann.stage().document_ids()
    titles = List.filled_by(40, i => if i == 20 { "W".repeat(200) } else { "File {i + 1}" })
    for i, id in ids { retitle(dev, id, titles[i]) }

    desk = office.clerk.open_tab("/desk/{ann.id}")
    desk.resize(360, 640)
    phone = BoundingBox { x: 0.0, y: 0.0, width: 360.0, height: 640.0 }
    desk.click("Release all that remain")
    expect desk.texts(css(changes)) == List.filled_by(40, i => change("Report {i + 1}", titles[i]))

    // She starts at the top, and scrolls down until she has had each one wholly in view.
    list = desk.bounding_box(css("dialog ul"))
    expect is_inside(list, phone)
    for n in 1..=40 {
      row = css("{changes}:nth-child({n})")
      box = desk.bounding_box(row)
      below = box.y + box.height - (list.y + list.height)
      if below > 0.0 { desk.scroll_by(css("dialog ul"), 0.0, below.ceil() + 1.0) }
      expect is_inside(desk.bounding_box(row), list)
    }

    expect ["Cancel", "Yes, release"].all(it => is_inside(desk.bounding_box(it), phone))

    retitle(dev, ids[7], "Police report on Ann Lee")
    wait(15s)
    desk.click("Yes, release")
    expect public_titles() == [] and desk.has_text(css("body"), "changed")
  })
}

test "with no title changed, the question has no list" {
  play(() => {
    office = open_office()
    desk = office.clerk.open_tab("/desk/{office.order_reports(2).id}")
    (button, what) =
      each(("Release all that remain", "2 documents"), ("Release Report 2", "“Report 2”"))

    desk.click(button)
    expect desk.texts(css("dialog")) == [
      "Release {what}? A released document goes on the public list for good, without the "
        + "requester's name. Cancel Yes, release",
    ]
    expect desk.is_focused("Cancel")
    desk.press("escape")
    expect desk.count(css("dialog")) == 0 and public_titles() == []
  })
}

test "a clerk is told if a document is dealt with while they're being asked about it" {
  play(() => {
    office = open_office()
    ann = office.order_reports(1)
    desk = office.clerk.open_tab("/desk/{ann.id}")
    desk.click(each("Release all that remain", "Release Report 1"))
    office.withhold(ann, ann.stage().document_ids()[0])
    wait(15s)
    desk.click("Yes, release")
    expect desk.is_visible("“Report 1” has already been dealt with.") and public_titles() == []
  })
}

// ## Any order, and any changes

// What becomes of a document between the acceptance and the question.
type Fate =
  | untouched
  | retitled
  | respelled
  | retitled_and_back
  | retitled_and_withheld
  | retitled_and_released

type Fates = List<Fate> where it.size <= 5

// The first document is always pending, so that there's something to release.
test "a title goes public only as it was accepted, or as the question showed it" (
  is_first_retitled: Bool,
  others: Fates,
  releases_all: Bool,
  is_page_open: Bool,
) {
  set_time_limit(5m)
  play(() => {
    fates = [if is_first_retitled { Fate.retitled } else { Fate.untouched }] + others
    office = open_office()
    ann = office.order_reports(fates.size)
    desk = office.clerk.open_tab(if is_page_open { "/desk/{ann.id}" } else { "/fees" })

    // The accepted title and the public one, for each document that the press will release.
    var going = List<(Text, Text)>()
    for i, id in ann.stage().document_ids() {
      (fate, accepted) = (fates[i], "Report {i + 1}")
      var title = if fate is :respelled { accepted.upper_ascii() } else { "File {i + 1}" }
      if fate is not :untouched { retitle(office.clerk, id, title) }
      if fate is :untouched | :retitled_and_back {
        title = accepted
        retitle(office.clerk, id, title)
      }

      match fate {
        :retitled_and_withheld => office.withhold(ann, id)
        :retitled_and_released => office.release(ann.id, [id])
        else => if releases_all or i == 0 { going.push((accepted, title)) }
      }
    }

    if is_page_open { wait(15s) } else { desk.visit("/desk/{ann.id}") }
    already_public = public_titles()
    desk.click(if releases_all { "Release all that remain" } else { "Release Report 1" })
    (question, listed) = (desk.texts(css("dialog")).join(""), desk.texts(css(changes)))
    desk.click("Yes, release")

    published = public_titles().filter(title => not already_public.has(title))
    accepted_titles = ann.order().items.map(item => copy item.line.title)
    expect published.all(title => accepted_titles.has(title) or question.contains("“{title}”"))
    expect published.sorted() == going.map(it => copy it.1).sorted()
    expect listed == going.filter(it => it.0 != it.1).map(it => change(it.0, it.1))
  })
}

type Timing = before_opening | while_reading | while_confirming | while_sending

test "no title goes public unseen, whenever it's changed and however it's released" {
  set_time_limit(5m)
  play(() => {
    timing = Timing.all[each(0..Timing.all.size)]
    button = each("Release Contract", "Release all that remain")
    (office, admin, named) = (open_office(), signed_in("admin"), "Lease for Ann Smith")
    ann = office.order_for("ann", [office.contract, office.letters])

    if timing is :before_opening { retitle(admin, office.contract, named) }
    desk = office.clerk.open_tab("/desk/{ann.id}")
    if timing is :while_reading { retitle(admin, office.contract, named) }
    wait(15s)
    desk.click(button)
    var shown = desk.texts(css("dialog")).join("")
    if timing is :while_confirming { retitle(admin, office.contract, named) }
    wait(15s)
    if timing is :while_sending { desk.set_network(:late_request(5s)) }
    desk.click("Yes, release")
    if timing is :while_sending { retitle(admin, office.contract, named) }
    wait(15s)
    desk.set_network(:ok)

    if timing is :while_confirming | :while_sending {
      expect public_titles() == [] and desk.has_text(css("body"), "changed")
      desk.click(button)
      shown = desk.texts(css("dialog")).join("")
      desk.click("Yes, release")
    }

    expect public_titles().has(named)
    expect public_titles().all(title => title == "Letters" or shown.contains(title))
  })
}
