// Small generated values for the tests. The minutes are few, so that spans often overlap or touch.
import ./minutes { no_end }
import ./outages { Period }
import ./spans { Span }

// Nothing changes from this minute on.
pub const horizon = 40

pub type Start = Int where 0 <= it < 30
pub type Length = Int where 0 <= it <= 9

// A length of 0 stands for a span that hasn't ended.
pub data SmallSpan { start: Start, length: Length }

pub fn SmallSpan.span(self) -> Span {
  between(@start, if @length == 0 { no_end } else { @start + @length })
}

pub fn between(start: Int, end: Int) -> Span { Span { start, end } }

pub fn degraded(start: Int, end: Int) -> Period {
  Period { span: between(start, end), status: :degraded }
}

pub fn unavailable(start: Int, end: Int) -> Period {
  Period { span: between(start, end), status: :unavailable }
}
