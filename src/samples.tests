// Helpers that several modules' tests share.
import ./instance { Instance }
import ./parser
import ./source { Source, read_csv }

// `files` has a CSV text for each source table, in order. Each is named after its table.
pub fn instance_of(mapping_text: Str, files: [Text]) -> Instance {
  mapping = parser.parse(mapping_text)
  var sources = Map<Text, Source>()
  for number, table in mapping.tables.filter(table => table.side is :source) {
    sources[table.name] = Source.of(read_csv("{table.name}.csv", files[number], table.columns))
  }

  Instance.new(mapping, sources)
}
