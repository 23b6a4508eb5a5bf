// Which of a command's two pipes something came from.

pub type Source = output | error

pub fn Source.other(self) -> Source {
  if self is :output { :error } else { :output }
}
