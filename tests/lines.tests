import random
import ../tables { Line, Position, Tables }
import ./programs { included_file, max_statements, random_program }

test "the tables find just the statements that the compiler began" (seed: u32) {
  var rng = random.new(seed)
  program = random_program(edit rng)
  tables = Tables.new(program.functions)
  for file in 0..=included_file {
    for number in 0..=max_statements + 1 {
      line = Line { file: u32(file), number: u32(number) }
      var expected = Map<Position, Size>()
      for instruction in program.code {
        level = instruction.level_beginning(line) else continue
        expected[instruction.position] = instruction.levels[level].scope
      }

      expect tables.statements_on(line) == expected
    }
  }
}
