import ./art/tile { Picture }
import ./words { Word }

view Page() {
  <ul class="sheet">
    for word in Word.all {
      <li><Picture word={word}/>{word.name}</li>
    }
  </ul>
}
