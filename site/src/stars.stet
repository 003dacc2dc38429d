import icons { Icon }
import ./rating { most_stars }

pub view Stars(count: Int) {
  <span class="stars" role="img" aria-label="{count} of {most_stars} stars">
    for index in 0..most_stars {
      <Icon name={icons.star} class="star" class.earned={index < count}/>
    }
  </span>
}
