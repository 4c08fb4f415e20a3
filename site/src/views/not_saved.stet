// The notice that's over every screen for as long as a reload would lose something.
pub view NotSaved() {
  <div class="not-saved">
    <p role="alert">"Not saved on this device. Download the CSV file before you leave."</p>
  </div>
}
