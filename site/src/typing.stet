// Typing that isn't in the count yet doesn't outlast the page.
import router

// Await this in a task that runs while a form has such typing.
pub fn ask_before_leaving() {
  await router.ask_before_leaving("Leave without saving what you typed?")
}
