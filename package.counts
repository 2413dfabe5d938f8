@./entries
=Entries_add_fill#86ee1118 7023d06c 1048576 5b5780
=Entries_age#161870ae f441231f 134217728 762880
=Entries_cell_bits#aa086e34 9d72fee7 134217728 ea9380
=Entries_current_bits#d918c970 555d85e0 67108864 a18280
=Entries_early_capacity#56dec6b1 00000000 134217728 000080
=Entries_free_write#9d9b0a3a bc3493a3 2097152 af2080af2080000180f08001585b80585b01000080
=Entries_last_retired#9eca309a ec1686d0 2097152 451480
=Entries_make_way_for#3685ab94 c0f5aab2 131072 1a4680585b76106480000080
=Entries_move_early_write#517eca99 262e9cfc 32768 93a0801b748010dd80e4cf01d8a38015d780001180c93b0166a4802a3280000001000001
=Entries_move_fill#58f58271 6fe40322 131072 af208000018016ec012a3280
=Entries_move_write#47682ca7 dce76f19 32768 10dd80000001af208000018016ec01af2080585b80af2001bae101585b01f68c01401801000001cec20115d70161aa01000101000080000001000001
=Entries_place_of#58a9f8c5 ec1686d0 268435456 451480
=Entries_renewed#a5bf9d88 cd2dc216 2097152 12168000006d2a3280
=Entries_retire_all#fca7a5b6 62aef67a 16384 30fd80
=Entries_search#c3cccaa3 a08033bf 1048576 af2080f58f011b7401af200100010116ec0110dd01000001182f80585b7f1b7480909d80af207ecad97d00007a25c17c00007e00007d
=Entries_set_slot#7d1c21fb 2a94fd9f 1048576 af2080c93b80cfce01000080
=Entries_stamp_at#13e068ab 2e635716 134217728 04ba80
=Entries_unchain#e98b8dba 6c449c01 2097152 93a0801b7482909d824d8981cb1080514c80c93b7b66a47f585b80a72d7cbb348110dd80779b7cb08180
=has_all#ac0794ea c3c00b0b 67108864 c67e80
@./journal
=Journal_consider_round#9b913099 23b949a4 8192 9f59807d97800002800000667b2b80253e800002803e8080a3b8730001738e1680000180000180000080
=Journal_end_of#c95caf5a beeef89c 33554432 9dd580
=Journal_fill#328a6e5e 8373cdd8 1048576 10dd803e8075b5e4751d7980a3b87e00017700018010dd8000010101a2803e8072585b6e585b80000080
=Journal_fill_age#0b5bd302 4f99c18e 134217728 2a3280
=Journal_first_unlinked#6161a2a0 619e793d 262144 f95480
=Journal_is_fill_in_effect#23c67780 43de7d0b 131072 af208000018016ec0110dd80000001af2080000180f0800109488000018000017810dd808d2680d5897f00007c000078
=Journal_is_renewing#169c2b14 580693b2 2097152 c7c680
=Journal_is_round_due#123e4230 774bb236 1048576 10dd80cb10803a6071000080
=Journal_line_fill_age#96e6aad8 8bbae376 16777216 909d8056bd80994480fe5080000001000001000001
=Journal_list_around_gaps#0b7e13b5 65415444 2048 585b801b748277b480000080
=Journal_list_between#7f5514d6 b80de420 65536 000480585b7c585b7f585b6b000080000001
=Journal_list_by_blocks#026be56c 7775de24 32 b176801b74954ec7951b74a5af20a590d3a5bb34a544e7951b74951b740100010116ec01af20011b7401000101f080011b7401000101e5c30100010190d301000001bb34010001951b74a0af20a00001a016ec01909da0928ca00001a0e5c301000101bb34a000000100000154c895bb3495000080
=Journal_list_by_runs#8594d471 b4466288 32768 56fa801b7494af2094551994aef08c402b8c00018b16cc88000001ba3f94000194bb349444e7801b74801b740100010116ec01af20011b7401000101f080011b7401000101e5c301000101551901aef001402b0100010116cc01000001ba3f01000101000001bb3401000080
=Journal_list_every_write#caacff62 a946f851 16384 56fa801b7496af20969e0e96bb349644e7801b74801b740100010116ec01af20011b7401000101f080011b7401000101e5c3010001019e0e01000001bb3401000080
=Journal_rank#ea9de483 9701ff83 67108864 696b80
=Journal_reconsider_pass#35195c1e 65112698 1024 12878029df011b74804f9d7f91327f00000129df7d000180000280f0c280103080000180000080
=Journal_renew_one#52e01757 36eaed83 2097152 af208000018016ec0110dd8010dd0100010181eb01cb10803e807837e0770001013d287727890146ba77000160b69d77d0ed77cb10697d976974796900017700027700496910dd7700010100017700017797ce749e0e01abc37400010181eb74000178af2080000180f08001cb1080000101fe28800002803e80745a3d7446ba010001013abc01031801cb10017d970174790100010100020100490110dd01000101000101abc374000160eddc7482518000015581eb80000180000180000080
=Journal_renew_some#0f449a60 02285912 262144 def7801b7486c6418610dd80585b66000080
=Journal_retire_all#612d10e5 1a4e926d 16384 e09280
=Journal_samples_in_effect#3ac0c53f 80c604fb 1024 0001801b748abb6e8a00018a16ec01cb108a000181fe288a00028a585b86c3c78a000080
=Journal_seem_hidden#44f95af7 ec52a570 8192 4ee380d8b580cb10801b74808e5275000180c93b801b748a8bb38a00018a16ec01cb108a00017ffe288ac3c78ab78280
=Journal_skip_some_hidden#70ca56fd bb95782e 1048576 0001801b748310dd8300017b10dd83af208300018316ec01cb1083000177fe288300028300007feddc8200007c
=Journal_spans_to_list#b8150e3e a4075e88 2048 0001801b748b10dd8b000101b69d8b77748b1b740100010100010170f68b66c98af0808af0808600018b00018b1b7480000180000080
=Journal_take_turn#03fe0a89 7f8ea81b 1048576 3e8080585b713e8080909d7f32e37f3e807b000161585b7b3e807f0001011b7401c6410100010100017f000280585b7f000280585b733e808032e37f00027f00027f585b7f00028055e27fa3b880103080000174000080
=Journal_tidy_some#20330229 c11c3bb2 16384 0001801b74861b7486cb108600016b1b748610dd7e000101b69d7e1b747ecb107e7d977a74797e00016600027e90e87e00017e16ec01cb107e000101fe287e00027e0ec87ef5786d0001013abc6d03186dcb106d7d970174796d00010100026d00496d10dd6d0001011f2d6d00017e1b746600016600016600017e12168649ce8600018616ec01cb108600017afe2886000286ccc08646ba7b000101b69d7bd0ed7bcb107a7d970174797a00017400027b00497a10dd7b00010100017b6d97861f2d86af207b00017bf080011b747b1f2d7400017b000186bb3486c35a72000080
=Journal_write_with_care#b30e32bc b4c7fe3a 524288 12168031345eaf205e00015ef0800110dd5eaf205ec93b5e93700100005e10dd8009c780abc380af2079c93b79cfce01a3b8791b7462000101b68b79585b6f00017900007949ce80bae180585b7c42da80d25a011b7480585b7f000080
=Journal_written_cells#927f4050 01413c03 65536 d0a18010307f140080585b6d1b7480585b77269b80585b6d000080
=quick_read_limit#427f8f7c 97c7b01f 16384 9da580
@./refill
=Table_columns#1880c8d7 00000000 262144 000080
=Table_fill#ee6c3281 e00f7ee2 16384 3e80800fbc0143af80000080
=Table_fill_column#53240d70 d8395151 262144 75c2800fbc0143af80000080
=Table_fill_row#c7a322ef d8395151 524288 75c2800fbc0143af80000080
=Table_has_cell#cf591860 4f99c18e 134217728 2a3280
=Table_rows#77babf48 00000000 524288 000080
=Table_takes_slow_path#6d1636b2 06659f10 134217728 000280000001000080
=Table_written#9c576e31 4f99c18e 65536 2a3280
@./shape
=Shape_cell_slot#7f1e5360 0daa4a8f 134217728 1e6880
=Shape_column_area#e2b60348 ffb82307 33554432 188680
=Shape_has_cell#3c87c282 07cb36d9 134217728 cb10801b7480cb1080c7c680000062000064
=Shape_is_row#acd7ba96 81c38980 1048576 cb1080b78280000001
=Shape_position#4f17155e 3e5da099 67108864 fd6380
=Shape_row_area#1042395f ddb0f0f7 33554432 f9e580
@./sweep
=Sweep_can_retire#b0280795 5585e05b 32768 fc9880
=Sweep_is_due#d3d91e06 52745bae 2097152 437c80
=Sweep_retire#cdb41a36 129e337c 16384 345080bb3401000080
@./timeline
=Timeline_written_cells#a0a19763 24eb6080 65536 10dd802a3280585b011b7401aef001000101a4eb01000101076b01000101585b01516201000101fc51011bcf01cb100100010100010110dd0101140100010190e801000101585b0166c9010001016afb0167d4013e8001585b01bb3401000001
