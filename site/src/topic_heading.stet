import icons { Icon }
import ../../share/topics { Topic }

pub view TopicHeading(topic: Topic) {
  <h2 class="topic">
    match topic {
      :mornings => <Icon name={icons.sunrise}/>
      :meals => <Icon name={icons.utensils}/>
      :days => <Icon name={icons.music}/>
      :care => <Icon name={icons.hand_heart}/>
      :evenings => <Icon name={icons.moon}/>
    }
    {topic.title}
  </h2>
}
