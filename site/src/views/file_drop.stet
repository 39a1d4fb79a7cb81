// Takes one file, whether it's dropped or chosen.
import uploads

// `problem` is shown below it, and is where the caller says what's wrong with the file.
pub view FileDrop(accept: Str, edit problem: Text?, children: view(), on.file: File) {
  fn take_one(files: List<File>) {
    match files {
      [] => {}
      [file] => on.file(file)
      else => @problem = "Drop one file at a time. Nothing has changed."
    }
  }

  <uploads.DropZone class="empty" on.files={take_one(value)}>
    <p>children()</p>
    <uploads.FileButton accept={accept} multiple={false} on.files={take_one(value)}>
      "Choose a file"
    </uploads.FileButton>
  </uploads.DropZone>
  if @problem is some(message) { <p class="alert danger" role="alert">{message}</p> }
}
