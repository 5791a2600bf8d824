// Why a layout file is refused, in words for the person who wrote it.
import json
import system

pub type LayoutError =
  | bad_json(message: LogLine)  // the syntax, or a value that breaks its type's rules
  | missing(MissingField)
  | unknown_type(list: LogLine, index: Int, name: Text)

// Whether each of these fields is needed depends on the others.
pub table MissingField | message: LogLine {
  length               | "\"road.length\": is needed"
  luminaires           | "\"luminaires\": is needed"
  pole_rows            | "\"pole_rows\": is needed with pole_spacing"
  pole_spacing         | "\"pole_spacing\": is needed with pole_rows"
}

pub LayoutError is Shown {
  fn text(self) -> LogLine {
    match self {
      :bad_json(message) => message
      :missing(field) => field.message
      :unknown_type(list, index, name) => "\"{list}[{index}].type\": {name} isn't in types"
    }
  }
}

// The JSON reader words its message for a log, which hides names that came from the input. This
// puts back the two that a user needs: a type's name, which is shown as a star, and the name of a
// field that a row doesn't have, such as x.
pub fn LayoutError.from_json(error: json.Error, source: [u8]) -> LayoutError {
  :bad_json(
    if type_at_fault(source, error) is some(name) {
      system.unquoted_line("{error}".replace_first("types.*", "types.{name}"))
    } else if error.path.starts_with("pole_rows[") {
      system.unquoted_line(error.public_message())
    } else {
      error.text()
    }
  )
}

// Returns the type whose table an error is in. The error's own path won't do, since it cuts a long
// name short. So this closes the JSON at the value that was refused, and takes the last type.
fn type_at_fault(source: [u8], error: json.Error) -> Text? {
  if not error.logged_path().starts_with("types.*") { return none }

  before = try source[..try error.offset].utf8()
  closed = try json.complete_partial(before.trim_prefix("\u{feff}") + "null ")
  {
    doc = json.parse_with(closed, json.Options { allow_duplicates: true })
    doc.at("types").entries().last()?.name
  } catch _ {
    none
  }
}
