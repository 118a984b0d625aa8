// The rules for a model's name.
import unicode
import ../electrical/figures { Model }
import ../farm/kinds { Kind }
import ./kind_words { kind_named }
import ./phrases { Phrase }

// The names that have a line of figures, each with the one kind that it's a model of.
pub type ModelNames { kinds: Map<Text, Kind> = Map() }

pub fn ModelNames.new() -> ModelNames { ModelNames {} }

pub fn ModelNames.kind_of(self, name: Str) -> Kind? { @kinds.get(name) }

// Takes the name that heads a line of figures, which may be empty.
pub fn ModelNames.declare(edit self, name: Phrase, kind: Kind) -> Model {
  model = Model { kind, name: @checked(name, kind) }
  if not model.name.is_empty() { @kinds[model.name] = kind }
  model
}

// A name in the layout needs no figures, so that a farm can be drawn before it's rated. But one
// that looks like a slip does.
pub fn ModelNames.used_name(self, name: Phrase, kind: Kind) -> Text {
  model = @checked(name, kind)
  if @kinds.has(model) { return model }

  var advice = List<Text>()
  if @in_any_capitals(model).first_where(it => it.kind == kind) is some(meant) {
    advice.push("{model} has no figures, but {meant.name} does. Use the same capitals.")
  }

  if model.size > 1 and model[0] is 'x' | 'X' and model.bytes[1..].all(byte => byte.is_digit()) {
    advice.push("The count goes first, as in “{model[1..]} x {kind.name}”.")
  }

  if not advice.is_empty() { fail name.mistake(advice.join(" ")) }
  model
}

// The models with a line of figures that have this name, apart from its capitals.
pub fn ModelNames.in_any_capitals(self, name: Str) -> List<Model> {
  var models = List<Model>()
  for known, kind in @kinds {
    if unicode.equals_no_case(known, name) { models.push(Model { kind, name: known }) }
  }

  models
}

fn ModelNames.checked(self, name: Phrase, kind: Kind) -> Text {
  if name.text.is_empty() { return "" }
  if not name.first_word().1.text.is_empty() or not name.starts_with_letter() {
    fail name.mistake(
      "A model's name is one word that begins with a letter. Figures follow a colon."
    )
  }

  if kind_named(name) is not none or ["x", "of", "except"].any(word => name.says(word)) {
    fail name.mistake("“{name.text}” can't be a model's name.")
  }

  if @kinds.get(name.text) is some(declared) and declared != kind {
    fail name.mistake("{name.text} is a model of {declared.name}, and not of {kind.name}.")
  }

  name.text
}
