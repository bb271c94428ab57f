// Small pieces that several screens share.
import icons { Icon }
import ../rules/script { Channel, Inject }
import ../rules/wording { damage_warning }

pub view ChannelIcon(channel: Channel) {
  match channel {
    :alert => <Icon name={icons.siren}/>
    :customer => <Icon name={icons.shopping_bag}/>
    :colleague => <Icon name={icons.message_square}/>
    :social => <Icon name={icons.at_sign}/>
    :vendor => <Icon name={icons.phone}/>
    :finding => <Icon name={icons.search}/>
  }
}

// An inject as the team hears it. The children are for whatever the facilitator needs beside it.
pub view CueCard(inject: Inject, children: view()) {
  <article class="cue-card channel-{inject.channel.name}">
    <header>
      <ChannelIcon channel={inject.channel}/>
      <strong>{inject.channel.label}</strong>
      <span>{inject.source}</span>
    </header>
    <blockquote>{inject.words}</blockquote>
    children()
  </article>
}

pub view DamageWarning() {
  <p class="alert warning">{damage_warning}</p>
}
