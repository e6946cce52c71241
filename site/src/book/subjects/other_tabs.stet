// A form or a question may be left open while another tab changes the book. They all handle that in
// one way, which a new one should follow:
//
// - The form keeps what it saw as it opened, and desk.stet passes that on. Neither compares it.
// - The book's method takes it as `seen`, and calls `check_seen` before it changes anything.
// - That method's claim says when it's refused, and two_tabs.tests has a row for the form.
//
// Where `seen` can be left out, that means that the secretary saw nothing there.
part of book

fn check_seen<T: Equal>(found: T, seen: T) {
  claim succeeds == (found == seen)

  if found != seen { fail Refusal.changed }
}
