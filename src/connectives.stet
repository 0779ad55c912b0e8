// {also} and {else}, the marks that hang a sentence on the one before it. They're never printed.

// A leaning sentence makes no sense without the one before it, such as "That was a record." A
// fallback is a second choice for that one. A sentence and its fallbacks are a set.
pub table Connective | mark: Str {
  leaning            | `{also}`
  fallback           | `{else}`
}

// The one that a text begins with.
pub fn opening(text: Str) -> Connective? {
  for connective in Connective.all {
    if text.starts_with(connective.mark) { return connective }
  }

  none
}

expect opening(`{else}"Aa."`) == :fallback
expect opening(`Aa {also}`) is none
