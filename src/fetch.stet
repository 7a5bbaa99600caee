// The fetch command: asks for the most useful piece, stores it, and goes on until none is left.
import ./course { Course, FileName }
import ./filling { Filling }
import ./inventory { Edition, Inventory, Layout, PieceSize, Range }
import ./recovery
import ./shelf { Shelf }
import ./source { Source }
import ./status
import ./study { Stock }

pub data Job { course: Course, shelf: Shelf, source: Source, piece_size: PieceSize, rereads: Bool }

// Each file in `stock` that isn't complete has a filling.
type Fetcher {
  job: Job,
  stock: Stock = Stock {},
  fillings: Map<Text, Filling> = Map(),
  given_up: Set<Text> = Set(),
  reported_minutes: Int? = none,
}

// Returns whether the whole course is there.
pub fn run(take job: Job) -> Bool {
  _lock = job.shelf.take_over()
  var fetcher = Fetcher { job }
  for name in fetcher.job.course.files() { fetcher.take_stock(name) }
  fetcher.report_minutes()
  fetcher.fetch_all()
}

fn Fetcher.take_stock(edit self, name: Str) {
  recovered = recovery.recover(@job.shelf, name, @job.rereads) else return
  @stock.files[name] = recovered.inventory
  if recovered.filling is some(filling) {
    @fillings[name] = filling
    @finish_if_complete(name)
  }
}

fn Fetcher.fetch_all(edit self) -> Bool {
  while @stock.next_file(@job.course.lessons, @given_up) is some(name) {
    @fetch_piece(name) catch source.Failure(failure) {
      match failure {
        :no_such_file => @give_up(name, "the source doesn't have it")
        :no_answer(reason) => {
          Log.line("{name}: no answer from the source: {reason}")
          return false
        }
      }
    }

    @report_minutes()
  }

  @given_up.is_empty()
}

fn Fetcher.fetch_piece(edit self, name: FileName) {
  range = match @stock.files.get(name) {
    some(stored) => stored.layout.range_of(stored.first_gap)
    none => Range { start: 0, end: @job.piece_size }
  }

  answer = @job.source.ask(name, range.start, range.size())
  @follow(name, answer.edition)
  edit filling = @fillings.get(name) else panic("an unfinished file has a filling")
  if filling.store(answer) is some(mark) {
    edit stored = @stock.files.get(name) else panic("a file that has a filling is in stock")
    stored.add(mark.index, mark.digest)
  }

  @finish_if_complete(name)
}

// Starts the file afresh, unless what's stored is of this revision.
fn Fetcher.follow(edit self, name: Str, edition: Edition) {
  if @stock.files.get(name) is some(stored) {
    if stored.layout.edition == edition { return }
    Log.line("{name}: revised, so it starts again")
  }

  layout = Layout { edition, piece_size: @job.piece_size }
  @fillings[name] = Filling.begin(@job.shelf, name, layout)
  @stock.files[name] = Inventory(layout)
}

fn Fetcher.finish_if_complete(edit self, name: Str) {
  if @stock.is_complete(name) and @fillings.swap_remove(name) is not none {
    @job.shelf.finish(name)
  }
}

fn Fetcher.give_up(edit self, name: Str, reason: LogLine) {
  Log.line("{name}: left for another time, since {reason}")
  @given_up.add(name)
}

fn Fetcher.report_minutes(edit self) {
  minutes = @stock.ready_minutes(@job.course)
  if @reported_minutes != minutes { Console.print(status.total_line(minutes)) }
  @reported_minutes = minutes
}
