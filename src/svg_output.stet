// Writes the drawing to where svg_target.stet says that it may go.
import file_changes
import io
import tasks
import unix { Stderr }
import ./drawing { Drawing }
import ./pages
import ./survey { Survey }
import ./svg_target { Streams }

fn add_pages(drawing: Drawing, survey: Survey, add: fn([u8]) fails io.Error) {
  for at in 0..drawing.page_count() {
    var page = pages.Page()
    drawing.fill(survey, at, edit page)
    add(page.bytes())
  }
}

// Prints to the first of the streams that can be written. This isn't left to `save_or_print`, which
// replaces the file if a stream only has it open for reading.
fn print(survey: Survey, path: Path, streams: Streams) {
  drawing = Drawing(survey)
  if streams is :output | :both {
    {
      io.with_stdout(add => add_pages(drawing, survey, add))
      return
    } catch e {
      if streams is :output { fail e }
    }
  }

  add_pages(drawing, survey, page => {
    if Stderr.write(page) is :failed(reason) { fail io.error(path, reason) }
  })
}

// This is the one function that changes a file. It's only public so that `main` can claim that.
pub fn save<T: Owned>(
  survey: Survey,
  path: Path,
  is_plain: Bool,
  meanwhile: concurrent fn() -> T,
) -> T {
  drawing = Drawing(survey)

  // Only a plain file can be written from several cores. Whatever else is at the path, or wrong
  // with it, is left to `save_or_print`.
  if not is_plain {
    io.save_or_print(path, add => add_pages(drawing, survey, add))
    return meanwhile()
  }

  var answer: T? = none
  file_changes.save_by_writer(path, (edit file) => {
    file = pages.in_turn(
      drawing.page_count(),
      (at, edit page) => drawing.fill(survey, at, edit page),
      file.take(),
      (edit it, page) => it.add(page),
    )
    answer = tasks.all(
      () => file.sync(),
      () => {
        _ = tasks.sleep(1us)  // This lets the sync begin.
        meanwhile()
      },
    ).1
  })

  take answer else panic("a file that's been saved has been synced")
}

// Writes the drawing, or fails with a Refusal if it mustn't. Saving one is mostly waiting for the
// disk, so this takes other work to do in that time, or else afterward, and returns its result.
pub fn write<T: Owned>(survey: Survey, path: Path, meanwhile: concurrent fn() -> T) -> T {
  match svg_target.choose(path) {
    :save(is_plain) => save(survey, path, is_plain, meanwhile)
    :print(streams) => {
      print(survey, path, streams)
      meanwhile()
    }
    :refuse(refusal) => fail refusal
  }
}
