// Regulations that the tests of several modules begin from.
import ./lines

pub const list = "1. Sit.\n2. Bring—\n(a) a lead;\n(b) a bowl.\n3. Stay."

pub const council = "“council” means—\n(a) a district council; or\n(b) a London borough council;\n"

pub const definitions = """
  2.—(1) In these Regulations—
  {council}“pitch” means a place marked out for trading;
  “trader” means a person who—
  (a) sells goods in a street; or
  (b) offers goods for sale in a street,
  but does not include a pedlar.
  (2) A notice must be in writing.
  """

pub const stalls = """
  Fees
  3. A trader who—
  (a) holds a licence; or
  (b) stores goods on a pitch,
  must show the licence to a warden.
  SCHEDULE
  Fees
  1. The fee is £40.
  """

pub const notices = "4. The keeper must give notice to the council, and the council must give notice to the owner of the dog."

const dogs_file: [u8] = embed "../examples/dogs.txt"

pub fn dogs() -> Text { dogs_file.utf8_lossy() }

pub const fees = "1. Dogs must be kept on a lead.\n2. The fee is £15 for each dog."

pub const trading_body = """
  1. A trader must pay the fees in Schedule 1.
  2. Schedule 2 applies to every trader.

  """

pub const trading_fees = """
  SCHEDULE 1
  Fees
  1. The fee for a licence is £40.
  2. The fee for a renewal is £25.
  3. The fee for a copy is £5.

  """

pub const trading_conditions = """
  SCHEDULE 2 Conditions
  1. A trader must keep the pitch clean.
  2. A trader must not sell after dark.

  """

pub const trading = trading_body + trading_fees + trading_conditions

pub const forms = "1. An application is made in writing."

pub const licences = """
  1. The Schedules have effect.
  SCHEDULE 1 Fees
  1. A licence costs £40.
  2. A renewal costs £25.
  3. A copy costs £5.
  4. A transfer costs £30.
  SCHEDULE 2 Conditions
  1. A pitch must be kept clean.
  SCHEDULE 3 Forms
  1. An application is made in writing.
  """

// Returns a text without these lines, which are counted from 1.
pub fn without(text: Str, first: Size, last: Size) -> Text {
  all = lines.of(text)
  (all[..first - 1] + all[last..]).join("\n")
}

pub fn licences_numbered(a: Str, b: Str, c: Str) -> Text {
  licences.replace("E 1", "E {a}").replace("E 2", "E {b}").replace("E 3", "E {c}")
}

pub const strays = """
  1. A keeper must register a dog.
  2. The fee is £15.
  3. A dog must wear a tag.
  4.—(1) A notice must give—
  (a) the name of the keeper;
  (b) the address of the keeper;
  (c) the breed of the dog;
  (d) its age;
  (e) the date.
  (2) A notice must be in writing.
  5. A warden may seize a stray.
  6. The council keeps a register.
  7. An appeal lies to the court.
  """

// Returns a regulation in which paragraph n is about the nth of these.
pub fn about(subjects: [Text]) -> Text {
  List
    .filled_by(subjects.size, n => "{n + 1}. Rule {n + 1} binds the {subjects[n]} in full.")
    .join("\n")
}
