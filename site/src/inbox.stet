// What has happened on the page since the last frame. The lesson hears of it in order, since a Save
// is a repeat only if it comes while the last one's picture is still owed.
import ./classroom { Command }
import ./engine { Engine }
import ./snapshot { Snapshot }

type News = command(Command) | picture_downloaded

var news: List<News> = []

pub live asks_for_picture = @news.any(one => one is :command(:take_home | :save))

// The lesson still thinks that these are owed.
pub live download_count = @news.count(one => one is :picture_downloaded)

pub fn add(command: Command) { @news.push(:command(command)) }

pub fn note_download() { @news.push(:picture_downloaded) }

// Tells the lesson all that has happened, and then has it take some steps.
pub fn advance(edit running: Engine, steps: Int) -> Snapshot {
  var commands = List<Command>()
  for one in replace(edit @news, []) {
    match one {
      :command(command) => commands.push(command)
      :picture_downloaded => {
        engine.obey(edit running, replace(edit commands, []))
        engine.finish_picture(edit running)
      }
    }
  }

  engine.advance(edit running, commands, steps)
}
