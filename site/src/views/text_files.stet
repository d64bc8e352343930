// Reads the files that she chooses, whether they have counts or a plan.

const largest_file_bytes = 200_000

// Returns none if the file is too large, or isn't UTF-8.
pub fn read(file: File) -> Text? {
  if Files.size(file) > largest_file_bytes { return none }
  await Files.read_text(file)
}

// Sends each file's text in turn, and names those that it left out until files are next chosen.
pub helper reader(on.read: Text) {
  pub var left_out: List<Text> = []

  pub live is_reading = read_one.running

  pub fn choose(files: [File]) {
    @left_out.clear()
    for file in files { read_one(file) }
  }

  action read_one(file: File) {
    queue if running

    if await read(file) is some(text) {
      await on.read(text)
    } else {
      @left_out.push(Files.name(file))
    }
  }
}
