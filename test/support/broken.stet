// How every script fails. `main` then logs the rule, and exits with 1.

pub data Broken { rule: Text }

Broken is Shown {
  fn text(self) -> Text { @rule }
}
