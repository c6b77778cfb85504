// Plays two clerks' generated edits on the server, and on a plain model of what NOTES.md says about
// titles, marks and counts. Each clerk has a request of their own, which the other handles.
import server/scenarios { TestClient, kill, start }
import ./account { joined }
import ./catalog { Particulars }
import ./main { play }
import ./office {
  Asker, Office, asks_as, correct, enter, look_up, open_office, public_titles, retitle,
}
import ./people { invited }
import ./worksheets

with scenarios

// With so few of each, steps often meet on the same one.
type Clerk = cleo | dev
type Name = deed | map | memo | plan
type Position = Int where 0 <= it <= 2
type Count = Int where 1 <= it <= 2

type Step =
  | enter(Name, is_shouted: Bool)
  | retitle(Position, Name, is_shouted: Bool)
  | set_figures(Position, pages: Count, minutes: Count)
  | list_for_other(Position)
  | release(Position)
  | restart

// ## The model

data Paper {
  name: Name,
  entered_by: Clerk,
  figures: (Int, Int) = (20, 30),
  changes: List<(Clerk, (Int, Int))> = [],  // Who changed the figures, and from what.
  names_while_released: List<Name> = [],
  listed_for: List<Clerk> = [],
  releases: Int = 0,
}

fn owner_of(papers: [Paper], name: Name) -> Int? {
  papers.find_where(paper => paper.name == name or paper.names_while_released.has(name))
}

fn other_than(clerk: Clerk) -> Clerk {
  if clerk is :cleo { :dev } else { :cleo }
}

// Returns whether the step goes through.
fn apply(edit papers: List<Paper>, clerk: Clerk, step: Step) -> Bool {
  match step {
    :enter(name, _) => {
      if owner_of(papers, name) is not none { return false }
      papers.push(Paper { name, entered_by: clerk })
    }
    :retitle(position, name, _) => {
      at = position % papers.size
      if owner_of(papers, name) is some(owner) and owner != at { return false }
      papers[at].name = name
    }
    :set_figures(position, pages, minutes) => {
      edit paper = papers[position % papers.size]
      if paper.figures != (pages, minutes) { paper.changes.push((clerk, paper.figures)) }
      paper.figures = (pages, minutes)
    }
    :list_for_other(position) => {
      papers[position % papers.size].listed_for.push_unique(other_than(clerk))
    }
    :release(position) => papers[position % papers.size].releases += 1
    :restart => {}
  }

  for edit paper in papers {
    if paper.releases > 0 { paper.names_while_released.push_unique(paper.name) }
  }

  true
}

// ## The server

// `clerks` has each of them with their own request, and `ids` has the model's papers.
data Town { office: Office, ann: TestClient, clerks: List<Asker>, ids: List<Text> = [] }

fn spelled(name: Name, is_shouted: Bool) -> Text {
  if is_shouted { name.name.upper_ascii() } else { name.name }
}

fn Town.id_at(self, position: Position) -> Text { @ids[position % @ids.size] }

fn Town.apply(edit self, clerk: Clerk, step: Step) {
  client = @clerks[Int(clerk)].client
  match step {
    :enter(name, is_shouted) => @ids.push(enter(client, spelled(name, is_shouted)))
    :retitle(at, name, is_shouted) => retitle(client, @id_at(at), spelled(name, is_shouted))
    :set_figures(at, pages, review_minutes) => {
      correct(client, @id_at(at), it => Particulars { ..it, pages, review_minutes })
    }
    :list_for_other(at) => {
      client.send(Server.worksheets.reuse(@clerks[Int(other_than(clerk))].id, @id_at(at)))
    }
    :release(at) => {
      @office.release(@office.order_as(@ann, [@id_at(at)]).id, [@id_at(at)])
    }
    :restart => {
      kill()
      start([])
    }
  }
}

fn Town.expect_same_as(self, papers: [Paper]) {
  for clerk in Clerk.all {
    (client, requester) = (@clerks[Int(clerk)].client, other_than(clerk))
    marks = client.send(Server.worksheets.open(@clerks[Int(requester)].id)).proposal.marks
    for at, paper in papers {
      (cataloged, is_listed) = (look_up(client, @ids[at]), paper.listed_for.has(requester))
      former_names = paper.names_while_released.filter(name => name != paper.name)
      expect cataloged.former_titles.map(title => title.lower_ascii()).sorted()
        == former_names.map(name => Text(name.name)).sorted()
      expect cataloged.times_listed == paper.releases + if is_listed { 1 } else { 0 }

      mark = marks.get(@ids[at])
      first_change = paper.changes.first_where(change => is_listed and change.0 == requester)
      expect (mark?.has_entered else false) == (is_listed and paper.entered_by == requester)
      expect mark?.changed_from.map(it => (Int(it.pages), Int(it.review_minutes)))
        == first_change.map(change => change.1)
    }
  }

  expect public_titles().map(title => title.lower_ascii())
    == papers.filter(it => it.releases > 0).map(it => Text(it.name.name)).sorted()
}

type Steps = List<(Clerk, Step)> where it.size <= 20

test "the catalog agrees with a plain model" (steps: Steps) {
  set_time_limit(5m)
  play(() => {
    office = open_office()
    clerks = [asks_as(office.clerk), asks_as(invited("dev", :clerk).0)]
    var town = Town { office, ann: joined("ann"), clerks }, papers = List<Paper>()

    // Drawn steps would seldom get as far as a mark or a former title by themselves.
    opening: List<(Clerk, Step)> = [
      (:cleo, :enter(:deed, false)), (:dev, :enter(:map, false)),
      (:dev, :list_for_other(1)), (:dev, :release(0)),
    ]
    for (clerk, step) in opening + steps {
      var went_through = true
      town.apply(clerk, step) catch refusal {
        expect refusal.kind is :invalid and refusal.message.contains("already has")
        went_through = false
      }

      should_go_through = apply(edit papers, clerk, step)
      expect went_through == should_go_through
      town.expect_same_as(papers)
    }
  })
}
