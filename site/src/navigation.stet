// Which part of the editor is in view.

pub table Panel | label: Str {
  case          | "Case"
  plans         | "Plans"
  code          | "Code"
}

pub var panel = Panel.plans

pub fn show(chosen: Panel) { @panel = chosen }
