// Downloads a saved book that can't be read, so that it can be put right and opened as a copy.
import browser
import messages
import ../desk

table Say | text: Literal? {
  rescue  | `Download what was saved`
}

Say is translated

pub view RescueButton(...button) {
  <button ... on.click={Files.download(File([desk.unread_text()], "faenas-rescued.json"))}>
    {say(:rescue)}
  </button>
}
