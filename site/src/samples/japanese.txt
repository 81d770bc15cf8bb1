# 電池
## 減りが早い
+ 電池の減りが早く、昼には残量がなくなる。
+ アップデート後、バッテリーが半日しか持たない。
+ 使っていないのに一晩で残量が半分に減る。
+ 残量30%から急に電源が落ちる。
- 動画を見ると電池が一時間で切れる。
- バッテリーの持ちが購入時より悪い。
- 待機中でも残量がどんどん減っていく。
- 左のイヤホンだけ電池の減りが早い。
- ﾊﾞｯﾃﾘｰが夕方まで持たない。
## 充電できない
+ ケーブルを挿しても充電が始まらない。
+ 充電器が熱くなり、途中で充電が止まる。
+ 充電ランプが点灯しない。
+ 端子がゆるく、ケーブルがすぐ抜ける。
- 付属の充電器だと満充電まで九時間かかる。
- ケーブルを替えても充電されない。
- ケースに入れてもイヤホンが充電できない。
- 端子に水分があると表示される。
# 接続
## Bluetooth
+ スマホとペアリングできない。
+ Bluetoothの接続が電車の中で途切れる。
+ アップデート後、毎回ペアリングし直しになる。
- ボタンを長押ししてもペアリングモードにならない。
- Bluetoothの一覧にスピーカーが出てこない。
- 二台目のスマホとペアリングしたい。
## Wi-Fi
+ Wi-Fiの接続が寝室で途切れる。
+ ルーターを替えたらネットにつながらない。
+ アップデートしてからWi-Fiの電波が弱い。
- ルーターの隣でもネットが遅い。
- ＷｉＦｉのマークは出るのにネットが見られない。
- 二階だと電波が届かない。
- 接続が数分おきに途切れる。
# 画面
+ かばんの中で画面のガラスが割れた。
+ 落としていないのにガラスにひびが入った。
+ 角からガラスが割れてきた。保証は使えるか。
+ 暗くすると画面がちらつく。
+ アップデート後、緑の線が出てちらつく。
+ 明るさを自動にするとちらつく。
+ 左端だけタッチが反応しない。
+ 寒い所でタッチの反応が鈍い。
+ 強く押さないとタッチが効かない。
- 割れたガラスの修理代を知りたい。
- スクロールすると画面がちらつく。
- タッチの位置がずれて文字が打てない。
- 屋外では画面が暗くて見えない。
- 画面の真ん中に黒い点がある。
# 注文
## 配送の遅れ
+ 注文して二週間たつが荷物が届かない。
+ 追跡では配達済みなのに届いていない。
+ お急ぎ便なのに配送が五日遅れた。
- 追跡番号が月曜から更新されない。
- 配達日が三回も変更された。
- 荷物が別の住所に届いた。
## 返金
+ 返品して一か月たつが返金されない。
+ カードに二重に請求された。
+ 返金額が二千円足りない。
- 返金はいつカードに戻るのか。
- 無料のはずの返品で送料を請求された。
- 箱がないと返品できないと言われた。
? パスワードを忘れてログインできない。
? パスワード再設定のメールが来ない。
? 説明書の字が小さすぎる。
? 担当の佐藤さんにお礼を伝えたい。
