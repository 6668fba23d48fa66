// The routes that show what follows from a project's lists and answers.
import csv
import json { Json }
import server/http { Request, Response, SignedIn }
import server/sheets
import server/verbs { Verbs }
import ./access
import ./catalog { Match }
import ./footage { Clip, Media }
import ./linking
import ./question { Offer }
import ./report { Gap, Row }
import ./state { database, State }

pub fn add_routes(edit router: http.Router<Text>) {
  // A large project whose clips all look alike can take seconds.
  router.with(http.Options { slow: :cut }, group => {
    group.read("GET /projects/:project/question", ask)
    group.read("GET /projects/:project/links", show_table)
    group.read("GET /projects/:project/links.csv", download_table)
    group.read("GET /projects/:project/missing-scenes", show_missing_scenes)
  })
}

data Skipped is http.Query { skip: List<Text> = [] }
data QuestionView { clip: Clip, file: Media, pattern: Text, settles: Int, search: Offer? }
QuestionView is Json { writes_null = true }
data Progress { linked: Int, unlinked: Int, question: QuestionView? }
Progress is Json { writes_null = true }

fn ask(caller: SignedIn<Text>, request: Request, project: Str, skipped: Skipped) -> Progress {
  database.read(request, state => {
    job = access.viewer_for(state, caller, project).job(state)
    links = linking.links_of(job)
    view = question.next_question(job, links, Set.of(skipped.skip)).map(next => QuestionView {
      clip: job.catalog.clips[next.doubt.pair.clip],
      file: job.catalog.found[next.doubt.pair.file].media,
      pattern: next.pattern.describe(),
      settles: next.settles,
      search: next.search,
    })

    Progress { linked: links.size, unlinked: job.catalog.clips.size - links.size, question: view }
  })
}

fn table_rows(state: State, caller: SignedIn<Text>, project: Str) -> List<Row> {
  viewer = access.viewer_for(state, caller, project)
  lists = viewer.lists(state)
  var answer_ids = Map<Match, Text>()
  for (id, given) in viewer.answers(state) {
    if lists.in_force(given) is some(pair) { answer_ids[pair] = id }
  }

  job = viewer.job(state)
  report.relinking_table(job.catalog, linking.links_of(job), answer_ids, job.searches)
}

data Table is Json { linked: Int, unlinked: Int, clips: List<Row> }

fn show_table(caller: SignedIn<Text>, request: Request, project: Str) -> Table {
  rows = database.read(request, state => table_rows(state, caller, project))
  unlinked = rows.count(row => row.status is :unlinked)
  Table { linked: rows.size - unlinked, unlinked, clips: rows }
}

fn download_table(caller: SignedIn<Text>, request: Request, project: Str) -> Response {
  database.read(request, state => {
    var sheet = csv.Writer.for_people(
      ',',
      List.filled(csv.column_names<Row>().size, csv.ColumnFormat.general),
    )
    sheet.write_header<Row>()
    for row in table_rows(state, caller, project) {
      sheet.write_record(row) catch _ { panic("every field of a Row fits in a cell") }
    }

    sheets.download("links.csv", sheet)
  })
}

data MissingScene { scene: Text, gaps: List<Gap> }
data MissingScenes is Json { scenes: List<MissingScene> }

fn show_missing_scenes(caller: SignedIn<Text>, request: Request, project: Str) -> MissingScenes {
  database.read(request, state => {
    job = access.viewer_for(state, caller, project).job(state)
    by_scene = report.gaps_by_scene(job.catalog.clips, linking.links_of(job))
    MissingScenes { scenes: by_scene.map((scene, gaps) => MissingScene { scene, gaps }) }
  })
}
