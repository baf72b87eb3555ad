// How the page words the server's values.
import ../../src/model/trial { Stage }
import ../../src/roles { Role }

pub table role(given: Role) -> Str {
  :waiting   => "No role yet"
  :student   => "Student"
  :assistant => "Field assistant"
  :breeder   => "Breeder"
}

pub table stage(current: Stage) -> Str {
  :planning => "Planning"
  :harvest  => "Harvest"
  :closed   => "Closed"
}
