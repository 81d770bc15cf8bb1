a about above after again against ago all almost already also although always am an and another any
anything are aren't around as at away back be because been before being between both but by can
can't cannot could couldn't did didn't do does doesn't doing don't down during each either else even
ever every few for from get gets getting go goes going gone got had hadn't has hasn't have haven't
having he he's her here hers him his how however i i'd i'm i've if in into is isn't it it's its
itself just keep keeps kept like made make makes many may me might more most much must my near need
needs never new next no nor not nothing now of off often on once one only onto or other our out over
own quite rather really same seem seems she she's should since so some something sometimes still
such take takes than that the their them then there these they they're this those though through
to too two three under unless until up upon us use used uses using very via was wasn't we were
weren't what when whenever where whether which while who whole whose why will with within without
won't would wouldn't yet you your
ask asked asking asks call called caller calling calls complains customer customers issue please
problem rang reported reports said say says thinks told tried want wanted wants
客様 顧客 問 合 連絡 電話 相談 希望 場合 状態 申告 とのこと
