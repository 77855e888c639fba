// Says that an Accessory structure isn't detached, on its card and in Review.
import ../rules/attachment { Attachment }

pub view AttachedFlag(attachment: Attachment) {
  principals = attachment.principals.map(it => it.name).join(" and ")

  <div class="flag attached">
    <p>
      "{attachment.accessory.name} is attached to {principals} once the project is built, so it can't be Accessory. "
      "Make it Principal, or leave a gap."
    </p>
  </div>
}
