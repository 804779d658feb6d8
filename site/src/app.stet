import ./anatomy
import ./artwork
import ./maze { Finger, Pose }

view Page() {
  <main>
    <artwork.Definitions/>
    for pose in Pose.all {
      <svg viewBox="-200 -330 370 360" width="310" role="img" aria-label={pose.label}>
        <use href="#pose-{pose.name}"/>
        for finger in Finger.all {
          <use
            href="#pose-{pose.next(finger).name}"
            transform={anatomy.digit(pose, finger).socket.svg()}
          />
        }
      </svg>
    }
  </main>
}
