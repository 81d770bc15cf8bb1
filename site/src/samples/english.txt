# Battery
## Drains quickly
+ Battery drains overnight even when the tablet is switched off.
+ Used to last all day, now the battery is flat by lunchtime.
+ Since the firmware update the battery drains twice as fast.
+ Drops from 40% to zero in a few minutes, then shuts down.
+ Earbuds last two hours, but the box promises eight hours of battery life.
+ Battery life halved after the firmware update.
- Loses about 30% overnight on standby.
- Battery drains in an hour on video meetings.
- Left earbud goes flat long before the right one.
- Barely lasts the morning. She carries a power bank everywhere.
- Battery life is nowhere near what was advertised.
- Shuts down at 20% in cold weather.
- Draining fast, and the back is warm while it's idle.
- Battery flat after three hours of reading.
- "I unplug it at seven and it's flat by ten."
## Won't charge
+ Won't charge unless the cable is held at an angle.
+ Plugged in all night and the charging light never came on.
+ The charger gets hot and charging stops at 80%.
+ USB port is loose, so the cable falls out.
+ Battery won't charge in cold weather, fine once indoors.
- Charging takes nine hours with the supplied charger.
- Tried three cables, still not charging.
- Says "moisture in USB port" and refuses to charge.
- Charging case doesn't charge the earbuds any more.
- The light blinks orange when it's plugged in.
- Cable frayed at the plug after a month.
- Only charges from a laptop, never from the wall charger.
# Connection
## Bluetooth
+ Earbuds won't pair with her phone.
+ Bluetooth disconnects whenever the phone is in his pocket.
+ Has to pair again every morning since the firmware update.
+ Speaker doesn't show up in the Bluetooth list.
+ Bluetooth connection drops in the car.
- Pairing fails with "incorrect PIN".
- Can't pair the keyboard and the earbuds at the same time.
- Blutooth cuts off two metres from the phone.
- Speaker keeps pairing with the neighbour's phone.
- Held the button for ten seconds but it won't enter pairing mode.
- Bluetooth switch is greyed out in settings.
## Wi-Fi
+ Wi-Fi connection drops in the bedroom.
+ Can't see the 5 GHz network from the new router.
+ Wi-Fi disconnects whenever the tablet sleeps.
+ After the firmware update it forgets the home network.
+ Full Wi-Fi signal but no internet.
- WiFi is very slow next to the router, other devices are fine.
- Won't join the hotel network, the sign-in page never loads.
- Has to restart the router to get the speaker online.
- Weak signal upstairs where the old model was fine.
- Says "connected, no internet" on the office network.
- Connection drops every few minutes.
- Disconnects at random, no pattern that he can see.
- Keeps disconnecting and reconnecting all evening.
# Screen
+ Screen cracked in her bag, and it was in its case.
+ Glass cracked from the corner without being dropped.
+ Hairline crack across the glass after one week.
+ Cracked glass after a fall from the sofa. Is it covered?
+ Screen flickers at low brightness.
+ Flickering green lines since the firmware update.
+ Display flickers, then goes black for a second.
+ Constant flicker when the brightness is on auto.
+ Touch doesn't respond along the left edge.
+ Ghost touches open apps and type by themselves.
+ Touch stops responding in cold weather.
+ Has to press hard before a touch registers.
- A crack appeared under the glass overnight.
- Screen flickers when scrolling.
- Touch is off by a centimetre, so typing is hopeless.
- Dead pixels in the middle of the display.
- Screen is too dim outdoors at full brightness.
- Yellow patch in one corner of the screen.
- How much to replace cracked glass?
- Green line down the display from top to bottom.
# Sound
+ Crackling noise from the left earbud.
+ Speaker buzzes at high volume.
+ Volume is much quieter after the firmware update.
+ People say her voice sounds muffled through the microphone.
+ Noise cancelling whistles in cold weather.
+ Sound lags behind the picture.
- Right earbud is quieter than the left.
- Loud hiss whenever noise cancelling is on.
- Microphone picks up everything except his voice.
- Bass makes the speaker rattle and buzz.
- No sound at all from the headphone socket.
- Volume jumps to maximum by itself. Gave her a fright.
- Music sounds tinny and muffled.
# Orders
## Late delivery
+ Ordered two weeks ago and the parcel hasn't arrived.
+ Tracking says delivered, but there's no parcel.
+ Paid for express delivery and it arrived five days late.
+ Courier left the order at the wrong address.
- Tracking number hasn't changed since Monday.
- Birthday present arrived a week late.
- Stayed in all day and the courier never came.
- Delivery date has been moved for the third time.
- Parcel was left in the rain at the wrong door.
- Still waiting on the order.
## Refunds
+ Returned it a month ago and is still waiting for the refund.
+ Card was billed twice for one order.
+ Refund was £20 short, no explanation.
+ Wants his money back, but the return label won't print.
- When will the refund reach her card?
- Sent it back unopened and got a voucher instead of money.
- Billed for a return that was supposed to be free.
- Cancelled within the hour, no refund yet.
- Shop won't accept the return without the box.
? Forgot her password and the reset email never comes.
? Password reset link has always expired.
? Account locked after one mistyped password.
? Can't change the email on his account.
? The printed manual is too small to read.
? Is there a manual in Spanish?
? Just rang to thank Priya for her patience.
