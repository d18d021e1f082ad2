// The file in which an office states what its applications need, and how they save.
import io
import json { Json }
import ./methods { Method }
import ./needs { Need }
import ./ways { Way }
import ./wording

pub type Name = Text where not it.is_blank(), "can't be blank"

pub data Application { name: Name, needs: List<Need>, way: Way? = none }

// An application as the file has it.
pub data Entry is Json {
  name: Name,
  needs: List<Need>,
  method: Text? = none,
  steps: List<Text>? = none,
  recovery: List<Text>? = none,
}

data NeedsFile is Json { applications: List<Entry> }

// A mistake in how an application's way of saving is stated.
pub data Misstated { application: Name, problem: Text }

Misstated is Shown {
  fn text(self) -> Text { "{@application}: {@problem}" }
}

fn Entry.misstated(self, take problem: Text) -> Misstated {
  Misstated { application: @name, problem }
}

fn Entry.way(self) -> Way? {
  if @method is not none and @steps is not none {
    fail @misstated(`it has both "method" and "steps"`)
  }

  if @recovery is not none and @steps is none { fail @misstated(`"recovery" needs "steps"`) }
  if @method is some(title) {
    method = Method.all.first_where(known => known.title == title)
    return (method else fail @misstated("unknown method \"{title}\"")).way()
  }

  steps = try @steps
  {
    Way {
      steps: wording.read_steps(:save, steps),
      recovery: wording.read_steps(:recovery, @recovery else []),
    }
  } catch mistake {
    fail @misstated(mistake.text())
  }
}

// It's strict, since a misspelled need that was skipped could get an unsafe method recommended.
fn parse(bytes: [u8]) -> List<Application> {
  entries = json.decode_strict<NeedsFile>(bytes).applications
  entries.map(entry => Application { name: entry.name, needs: entry.needs, way: entry.way() })
}

pub fn load(path: Path) -> List<Application> { parse(io.read(path)) }

expect parse(`{"applications": [{"name": "Mail", "needs": ["one_writer"]}]}`)
  == [Application { name: "Mail", needs: [:one_writer] }]

expect parse(`{"applications": [{"name": "Mail", "needs": ["one_writter"]}]}`) fails json.Error {
  ..,
}

expect parse(`{"applications": [{"name": "Mail", "needs": [], "neds": []}]}`) fails json.Error {
  ..,
}

expect parse(`{"applications": [{"name": "Mail"}]}`) fails json.Error { .. }
expect parse(`{"applications": [{"name": " ", "needs": []}]}`) fails json.Error { .. }
