// Helpers that several modules' tests share.
import ./chase { Chase }
import ./instance { Instance }
import ./parser
import ./source { Source, read_csv }

// `files` has a CSV text for each source table, in order. Each is named after its table.
pub fn instance_of(mapping_text: Str, files: [Text]) -> Instance {
  mapping = parser.parse(mapping_text)
  var sources = Map<Text, Source>()
  for number, table in mapping.tables.filter(table => table.side is :source) {
    sources[table.name] = Source.of(read_csv("{table.name}.csv", files[number], table.columns))
  }

  Instance.new(mapping, sources)
}

// The same tables once their chase has finished, which it has to do without a clash.
pub fn chased(mapping_text: Str, files: [Text]) -> Instance {
  var chase = Chase.new(instance_of(mapping_text, files))
  expect chase.run_to_end().is_empty()
  chase.into_instance()
}
