바다마을 수제 왕만두 선물 세트
새벽마다 손으로 빚어 바로 얼린 만두를 산지에서 보내 드립니다.

1. 브랜드 이야기
가. 3대째 이어 온 만둣집
① 1978년 속초 중앙시장의 작은 가게에서 시작했습니다.
② 할머니의 비법 그대로, 지금도 하루에 정해진 양만 빚습니다.
③ 방송에 열두 번 소개된 줄 서는 맛집입니다.
※ 매장에서는 포장 판매만 하고 있습니다.
나. 저희의 약속
- 국내산 돼지고기와 당일 들어온 채소만 씁니다.
- 만두피는 하루 동안 저온에서 숙성해 쫄깃합니다.
- 보존료와 색소를 넣지 않습니다.

2. 상품 구성
가. 고기 왕만두
1.5kg (약 22개입)
① 육즙이 가득한 앞다릿살에 부추와 두부를 듬뿍 넣었습니다.
② 아이들도 잘 먹는 순한 맛입니다.
④ 만둣국과 전골에 넣어도 피가 터지지 않습니다.
※ 손으로 빚어 크기가 조금씩 다를 수 있습니다.
나. 김치 왕만두
1.2kg (약 18개입)
① 여섯 달 익힌 묵은지를 직접 썰어 넣었습니다.
② 청양고추가 들어가 칼칼합니다.
※ 매운맛은 김치가 익은 정도에 따라 달라집니다.
다. 특제 간장
250ml 유리병

3. 맛있게 드시는 법
가. 찜기
① 물이 끓으면 해동하지 않은 만두를 올립니다. ② 뚜껑을 덮고 센 불에서 9분간 찝니다.
③ 불을 끄고 1분간 뜸을 들입니다.
나. 프라이팬
① 기름을 두르고 약한 불에서 바닥을 노릇하게 굽습니다.
② 물을 반 컵 붓고 뚜껑을 덮어 6분간 익힙니다.
※ 기름이 튈 수 있으니 뚜껑을 천천히 여세요.
다. 에어프라이어
180℃에서 12분, 중간에 한 번 뒤집어 주세요.

4. 고객 후기
★ 피가 얇고 속이 꽉 차서 두 개만 먹어도 든든해요.
★ 부모님께 보내 드렸더니 벌써 또 시켜 달라고 하십니다.
★ 한여름인데도 꽝꽝 언 채로 도착했어요.

5. 보관 및 원재료
가. 보관 방법
-18℃ 이하 냉동 보관
① 소비기한은 제조일로부터 9개월입니다.
② 한 번 녹은 제품은 다시 얼리지 마세요.
나. 알레르기 정보
- 돼지고기, 밀, 대두, 새우 함유
- 달걀, 우유를 쓰는 시설에서 만듭니다.

6. 배송 및 반품
가. 배송
① 평일 오후 1시까지 주문하시면 그날 출고됩니다.
② 배송비는 3,500원이며 5만 원 이상은 무료입니다.
③ 제주와 도서 지역은 4,000원이 추가됩니다.
나. 교환 및 반품
① 냉동식품은 단순 변심으로 반품하실 수 없습니다.
② 녹았거나 파손된 상품은 받으신 날 사진을 보내 주시면 환불해 드립니다.
