# 輸入の手続き。社印は一つしかなく、二つの申請が順番に使う。
開始：注文書＋社印
終了：完了届＋社印

受注：注文書　→　保険申込書＋輸入申告書
保険申請：保険申込書＋社印　→　保険審査中
保険承認：保険審査中　→　保険証券＋社印
通関申請：輸入申告書＋社印　→　通関審査中
補正：通関審査中　→　輸入申告書＋社印
輸入許可：通関審査中　→　許可書×２＋社印
完了：保険証券＋許可書×２　→　完了届
