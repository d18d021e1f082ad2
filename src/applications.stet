// The file in which an office states what its applications need.
import io
import json { Json }
import ./needs { Need }

pub type Name = Text where not it.is_blank(), "can't be blank"

pub data Application is Json { name: Name, needs: List<Need> }

data NeedsFile is Json { applications: List<Application> }

// It's strict, since a misspelled need that was skipped could get an unsafe method recommended.
fn parse(bytes: [u8]) -> List<Application> { json.decode_strict<NeedsFile>(bytes).applications }

pub fn load(path: Path) -> List<Application> { parse(io.read(path)) }

expect parse(`{"applications": [{"name": "Mail", "needs": ["one_writer"]}]}`)
  == [Application { name: "Mail", needs: [:one_writer] }]

expect parse(`{"applications": [{"name": "Mail", "needs": ["one_writter"]}]}`) fails json.Error {
  ..,
}

expect parse(`{"applications": [{"name": "Mail", "needs": [], "neds": []}]}`) fails json.Error {
  ..,
}

expect parse(`{"applications": [{"name": "Mail"}]}`) fails json.Error { .. }
expect parse(`{"applications": [{"name": " ", "needs": []}]}`) fails json.Error { .. }
