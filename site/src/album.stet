// The pictures that are saved in this browser.
import storage
import ./cloud { Cloud }
import ./picture { Picture }

live saved = storage.records<Picture>("pictures")

// The pictures that have the same figures as `original`, oldest first.
pub fn pictures_of(original: Cloud) -> List<Picture> {
  @saved.all.values()
    .filter(picture => picture.cloud(original) is not none)
    .sorted_by(picture => picture.made_at)
}

pub fn save(picture: Picture) { @saved.set(picture.id, picture) }
pub fn remove(picture: Picture) { @saved.remove(picture.id) }
