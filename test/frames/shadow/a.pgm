P2
# a frame
128 128
255
0 0 0 0 0 0 0 0 0 0 0 0 0 0 0 0 0 0 0 0 0 0 0 0 0 0 0 0 0 0 0 0 0 0 0 0 0 0 0 0 0 0 0 0 0 0 0 0 0 0 0 0 0 0 0 0 128 128 128 128 128 128 128 128 128 128 128 128 128 128 128 128 0 0 0 0 0 0 0 0 0 0 0 0 0 0 0 0 0 0 0 0 0 0 0 0 0 0 0 0 0 0 0 0 0 0 0 0 0 0 0 0 0 0 0 0 0 0 0 0 0 0 0 0 0 0 0 0
0 0 0 0 0 0 0 0 0 0 0 0 0 0 0 0 0 0 0 0 0 0 0 0 0 0 0 0 0 0 0 0 0 0 0 0 0 0 0 0 0 0 0 0 0 0 0 0 0 0 128 128 128 128 128 128 128 128 128 128 128 128 128 128 128 128 128 128 128 128 128 128 128 128 128 128 128 128 0 0 0 0 0 0 0 0 0 0 0 0 0 0 0 0 0 0 0 0 0 0 0 0 0 0 0 0 0 0 0 0 0 0 0 0 0 0 0 0 0 0 0 0 0 0 0 0 0 0
0 0 0 0 0 0 0 0 0 0 0 0 0 0 0 0 0 0 0 0 0 0 0 0 0 0 0 0 0 0 0 0 0 0 0 0 0 0 0 0 0 0 0 0 0 0 128 128 128 128 128 128 128 128 128 128 128 128 128 128 128 128 128 128 128 128 128 128 128 128 128 128 128 128 128 128 128 128 128 128 128 128 0 0 0 0 0 0 0 0 0 0 0 0 0 0 0 0 0 0 0 0 0 0 0 0 0 0 0 0 0 0 0 0 0 0 0 0 0 0 0 0 0 0 0 0 0 0
0 0 0 0 0 0 0 0 0 0 0 0 0 0 0 0 0 0 0 0 0 0 0 0 0 0 0 0 0 0 0 0 0 0 0 0 0 0 0 0 0 0 0 128 128 128 128 128 128 128 128 128 128 128 128 128 173 189 203 214 222 228 229 228 222 213 200 185 167 147 127 106 128 128 128 128 128 128 128 128 128 128 128 128 128 0 0 0 0 0 0 0 0 0 0 0 0 0 0 0 0 0 0 0 0 0 0 0 0 0 0 0 0 0 0 0 0 0 0 0 0 0 0 0 0 0 0 0
0 0 0 0 0 0 0 0 0 0 0 0 0 0 0 0 0 0 0 0 0 0 0 0 0 0 0 0 0 0 0 0 0 0 0 0 0 0 0 0 128 128 128 128 128 128 128 128 128 128 128 112 130 147 164 180 195 208 218 225 229 229 226 219 209 196 180 161 142 121 101 81 63 48 37 29 26 128 128 128 128 128 128 128 128 128 128 128 0 0 0 0 0 0 0 0 0 0 0 0 0 0 0 0 0 0 0 0 0 0 0 0 0 0 0 0 0 0 0 0 0 0 0 0 0 0 0 0
0 0 0 0 0 0 0 0 0 0 0 0 0 0 0 0 0 0 0 0 0 0 0 0 0 0 0 0 0 0 0 0 0 0 0 0 0 0 128 128 128 128 128 128 128 128 128 73 88 104 121 138 155 172 187 201 212 221 227 229 229 224 216 205 191 174 156 136 116 96 77 60 45 35 28 26 28 35 46 62 81 128 128 128 128 128 128 128 128 128 0 0 0 0 0 0 0 0 0 0 0 0 0 0 0 0 0 0 0 0 0 0 0 0 0 0 0 0 0 0 0 0 0 0 0 0 0 0
0 0 0 0 0 0 0 0 0 0 0 0 0 0 0 0 0 0 0 0 0 0 0 0 0 0 0 0 0 0 0 0 0 0 0 0 128 128 128 128 128 128 128 128 55 67 81 97 113 130 147 163 179 193 206 216 224 228 229 227 222 213 201 186 169 150 130 110 90 72 56 43 33 27 26 29 37 49 65 84 105 128 132 173 128 128 128 128 128 128 128 128 0 0 0 0 0 0 0 0 0 0 0 0 0 0 0 0 0 0 0 0 0 0 0 0 0 0 0 0 0 0 0 0 0 0 0 0
0 0 0 0 0 0 0 0 0 0 0 0 0 0 0 0 0 0 0 0 0 0 0 0 0 0 0 0 0 0 0 0 0 0 128 128 128 128 128 128 128 41 51 62 75 90 105 122 138 155 171 186 199 211 220 226 229 229 226 219 209 196 181 163 144 125 105 86 68 53 40 31 26 26 30 38 51 67 87 108 131 132 136 194 210 222 228 128 128 128 128 128 128 128 0 0 0 0 0 0 0 0 0 0 0 0 0 0 0 0 0 0 0 0 0 0 0 0 0 0 0 0 0 0 0 0 0 0
0 0 0 0 0 0 0 0 0 0 0 0 0 0 0 0 0 0 0 0 0 0 0 0 0 0 0 0 0 0 0 0 128 128 128 128 128 128 128 39 47 58 70 84 98 114 131 147 163 178 192 205 215 223 228 229 228 224 216 205 191 175 158 139 119 99 81 64 49 38 30 26 26 31 40 53 70 90 111 134 156 137 140 211 222 228 229 224 214 128 128 128 128 128 128 128 0 0 0 0 0 0 0 0 0 0 0 0 0 0 0 0 0 0 0 0 0 0 0 0 0 0 0 0 0 0 0 0
0 0 0 0 0 0 0 0 0 0 0 0 0 0 0 0 0 0 0 0 0 0 0 0 0 0 0 0 0 0 128 128 128 128 128 128 128 36 44 54 65 78 92 107 123 139 155 171 185 199 210 219 225 229 229 227 221 212 201 186 170 152 133 113 94 76 60 46 36 29 26 27 33 42 56 73 93 114 137 159 179 141 143 223 229 229 224 213 197 178 155 128 128 128 128 128 128 128 0 0 0 0 0 0 0 0 0 0 0 0 0 0 0 0 0 0 0 0 0 0 0 0 0 0 0 0 0 0
0 0 0 0 0 0 0 0 0 0 0 0 0 0 0 0 0 0 0 0 0 0 0 0 0 0 0 0 0 128 128 128 128 128 128 35 41 50 61 73 86 101 116 132 148 164 179 192 204 214 222 227 229 229 225 218 208 196 181 164 146 127 108 89 72 56 43 34 28 26 28 34 44 59 76 96 117 139 161 181 199 144 146 229 229 223 212 197 177 154 130 105 82 128 128 128 128 128 128 0 0 0 0 0 0 0 0 0 0 0 0 0 0 0 0 0 0 0 0 0 0 0 0 0 0 0 0 0
0 0 0 0 0 0 0 0 0 0 0 0 0 0 0 0 0 0 0 0 0 0 0 0 0 0 0 128 128 128 128 128 128 33 39 47 57 69 81 95 110 126 141 157 172 186 198 209 218 225 228 229 228 223 215 204 191 175 158 140 121 102 84 67 53 41 32 27 26 29 36 47 61 79 99 120 142 164 184 201 215 146 147 229 223 212 196 176 154 130 105 82 61 44 32 128 128 128 128 128 128 0 0 0 0 0 0 0 0 0 0 0 0 0 0 0 0 0 0 0 0 0 0 0 0 0 0 0
0 0 0 0 0 0 0 0 0 0 0 0 0 0 0 0 0 0 0 0 0 0 0 0 0 0 128 128 128 128 128 32 37 45 54 65 77 90 104 119 135 150 165 179 192 204 214 221 227 229 229 226 220 211 199 186 170 152 134 115 97 79 63 49 38 30 26 26 30 38 49 64 82 102 123 145 166 186 202 216 225 147 146 222 211 195 176 153 129 105 82 61 44 32 26 26 33 128 128 128 128 128 0 0 0 0 0 0 0 0 0 0 0 0 0 0 0 0 0 0 0 0 0 0 0 0 0 0
0 0 0 0 0 0 0 0 0 0 0 0 0 0 0 0 0 0 0 0 0 0 0 0 0 128 128 128 128 128 36 43 51 61 73 86 99 114 129 144 159 173 186 199 209 218 224 228 229 228 224 217 207 195 180 164 146 128 110 92 74 59 46 36 29 26 26 31 39 52 67 85 105 126 148 169 188 204 217 225 229 146 145 210 195 175 153 129 105 82 61 44 32 26 26 33 45 63 128 128 128 128 128 0 0 0 0 0 0 0 0 0 0 0 0 0 0 0 0 0 0 0 0 0 0 0 0 0
0 0 0 0 0 0 0 0 0 0 0 0 0 0 0 0 0 0 0 0 0 0 0 128 128 128 128 128 35 41 49 59 69 82 95 109 123 138 153 167 181 193 204 214 221 226 229 229 226 221 213 202 189 174 158 140 122 104 86 70 55 43 34 28 26 27 32 42 54 70 88 108 129 151 171 190 206 218 226 229 228 145 143 194 174 152 128 104 82 61 45 33 26 26 32 45 62 84 109 136 128 128 128 128 128 0 0 0 0 0 0 0 0 0 0 0 0 0 0 0 0 0 0 0 0 0 0 0
0 0 0 0 0 0 0 0 0 0 0 0 0 0 0 0 0 0 0 0 0 0 128 128 128 128 128 40 47 56 66 78 91 104 118 133 147 161 175 188 200 210 218 224 228 229 228 224 218 209 197 184 169 152 134 116 98 81 66 52 40 32 27 26 28 34 44 57 73 91 112 133 153 173 192 207 219 226 229 228 221 143 140 174 152 128 104 82 61 45 33 26 26 32 44 61 83 107 134 160 184 128 128 128 128 128 0 0 0 0 0 0 0 0 0 0 0 0 0 0 0 0 0 0 0 0 0 0
0 0 0 0 0 0 0 0 0 0 0 0 0 0 0 0 0 0 0 0 0 128 128 128 128 128 46 54 64 75 87 100 114 128 142 156 170 183 195 205 214 221 226 229 229 227 222 214 205 192 178 163 146 128 110 93 76 61 48 38 30 26 26 29 36 46 60 76 95 115 136 156 176 193 208 220 227 229 227 220 208 140 136 151 128 104 82 61 45 33 27 26 32 43 60 81 106 132 157 182 202 218 128 128 128 128 128 0 0 0 0 0 0 0 0 0 0 0 0 0 0 0 0 0 0 0 0 0
0 0 0 0 0 0 0 0 0 0 0 0 0 0 0 0 0 0 0 0 128 128 128 128 128 52 62 72 84 96 110 123 137 151 165 178 190 201 211 218 224 228 229 228 225 219 210 200 187 172 157 140 122 105 88 72 57 45 36 29 26 26 30 38 48 62 79 98 118 139 159 178 195 210 221 227 229 227 219 208 192 136 132 127 104 82 62 45 33 27 26 31 42 59 80 104 129 155 179 200 216 226 229 128 128 128 128 128 0 0 0 0 0 0 0 0 0 0 0 0 0 0 0 0 0 0 0 0
0 0 0 0 0 0 0 0 0 0 0 0 0 0 0 0 0 0 0 128 128 128 128 51 60 70 81 93 106 119 133 147 160 173 185 197 207 215 222 227 229 229 227 222 215 206 195 181 166 150 133 116 99 82 67 54 42 34 28 26 27 31 40 51 65 82 101 121 142 162 180 197 211 221 228 229 227 219 207 191 171 132 127 104 82 62 45 33 27 26 31 42 58 78 102 127 153 177 198 215 226 229 226 216 199 128 128 128 128 0 0 0 0 0 0 0 0 0 0 0 0 0 0 0 0 0 0 0
0 0 0 0 0 0 0 0 0 0 0 0 0 0 0 0 0 0 128 128 128 128 59 68 79 91 103 116 129 142 156 169 181 193 203 212 219 225 228 229 229 225 220 212 201 189 176 160 144 127 110 93 77 63 50 40 32 27 26 27 33 42 54 68 85 104 124 144 164 183 199 212 222 228 229 226 218 206 190 171 149 127 123 82 62 46 34 27 26 30 41 57 77 100 125 151 175 196 213 225 229 227 218 202 181 155 128 128 128 128 0 0 0 0 0 0 0 0 0 0 0 0 0 0 0 0 0 0
0 0 0 0 0 0 0 0 0 0 0 0 0 0 0 0 0 128 128 128 128 67 77 88 100 113 126 139 152 165 177 189 199 209 216 223 227 229 229 227 223 216 207 196 184 170 154 138 121 104 88 73 59 47 37 30 26 26 28 35 44 56 71 89 108 127 147 167 185 201 214 223 228 229 226 218 205 189 170 149 126 123 119 62 46 34 27 26 30 40 55 75 98 123 148 173 194 212 224 229 228 219 205 184 159 132 104 128 128 128 128 0 0 0 0 0 0 0 0 0 0 0 0 0 0 0 0 0
0 0 0 0 0 0 0 0 0 0 0 0 0 0 0 0 128 128 128 128 76 87 98 110 123 136 148 161 173 185 196 205 214 220 225 228 229 228 225 220 212 203 191 178 163 148 131 115 98 83 68 55 44 35 29 26 26 30 36 46 59 75 92 111 131 150 169 187 202 215 224 229 229 225 217 205 189 169 148 126 103 119 115 46 34 27 26 30 40 54 74 96 121 146 171 192 210 223 229 228 221 207 187 163 136 109 82 59 128 128 128 128 0 0 0 0 0 0 0 0 0 0 0 0 0 0 0 0
0 0 0 0 0 0 0 0 0 0 0 0 0 0 0 128 128 128 128 86 97 108 121 133 145 158 170 182 192 202 211 218 224 227 229 229 227 223 216 208 198 185 172 157 141 125 109 93 77 63 51 41 33 28 26 27 31 38 49 62 78 95 114 134 153 172 189 204 216 224 229 229 225 216 204 188 169 148 125 103 82 115 112 34 27 26 29 39 53 72 94 119 144 168 190 208 221 228 229 222 209 191 167 141 113 87 63 44 31 128 128 128 128 0 0 0 0 0 0 0 0 0 0 0 0 0 0 0
0 0 0 0 0 0 0 0 0 0 0 0 0 0 128 128 128 128 95 107 119 131 143 155 167 178 189 199 208 216 222 226 229 229 228 225 220 212 203 192 180 166 151 135 119 103 87 72 59 47 38 31 27 26 27 32 40 51 65 81 99 117 137 156 174 191 206 217 225 229 229 224 216 203 187 168 147 125 103 82 62 112 110 27 26 29 38 52 71 93 117 142 166 188 207 220 228 229 224 212 194 171 145 118 91 67 47 33 26 27 128 128 128 128 0 0 0 0 0 0 0 0 0 0 0 0 0 0
0 0 0 0 0 0 0 0 0 0 0 0 0 0 128 128 128 128 117 129 141 153 164 176 186 196 205 213 220 225 228 229 229 227 222 216 208 198 186 173 159 144 128 112 97 82 68 55 44 36 29 26 26 28 34 43 54 68 84 102 121 140 159 177 193 207 218 226 229 229 224 215 202 186 167 147 125 103 82 63 47 110 109 26 29 38 51 69 91 115 139 164 186 205 219 227 229 225 214 197 175 150 123 96 71 50 35 27 26 34 128 128 128 128 0 0 0 0 0 0 0 0 0 0 0 0 0 0
0 0 0 0 0 0 0 0 0 0 0 0 0 128 128 128 128 128 139 151 162 173 184 194 203 211 218 223 227 229 229 228 225 219 212 203 193 180 167 153 137 122 106 91 76 63 51 41 33 28 26 26 29 36 45 57 71 88 105 124 143 162 179 195 208 219 226 229 228 224 214 202 186 167 146 124 102 82 63 47 35 109 108 29 37 50 68 89 113 137 161 184 203 217 227 229 226 216 200 179 154 127 100 75 54 37 28 26 31 45 65 128 128 128 128 0 0 0 0 0 0 0 0 0 0 0 0 0
0 0 0 0 0 0 0 0 0 0 0 0 128 128 128 128 138 149 160 171 182 192 201 209 216 222 226 228 229 229 226 222 216 208 198 187 174 161 146 131 116 100 85 71 59 48 38 32 27 26 27 31 38 48 60 75 91 109 127 146 164 182 197 210 220 227 229 228 223 214 201 185 166 145 124 102 82 63 47 35 28 108 109 36 49 66 87 110 135 159 181 201 216 226 229 227 218 203 182 158 132 105 80 57 40 29 26 30 41 60 84 111 128 128 128 128 0 0 0 0 0 0 0 0 0 0 0 0
0 0 0 0 0 0 0 0 0 0 0 128 128 128 128 148 159 170 180 190 199 207 214 220 225 228 229 229 227 224 219 211 203 192 181 168 154 139 124 109 94 80 67 55 44 36 30 26 26 28 32 40 50 63 78 94 112 131 149 167 184 199 211 221 227 229 228 223 213 200 184 165 145 124 102 82 63 48 36 28 26 109 110 48 65 85 108 132 156 179 199 214 225 229 228 219 205 186 162 137 110 84 61 43 31 26 28 38 55 78 105 134 162 128 128 128 128 0 0 0 0 0 0 0 0 0 0 0
0 0 0 0 0 0 0 0 0 0 0 128 128 128 158 169 179 188 197 205 213 219 223 227 229 229 228 225 221 215 207 197 187 174 161 147 133 118 103 88 75 62 51 41 34 29 26 26 29 34 42 53 66 81 98 115 134 152 170 186 201 213 222 227 229 228 222 212 199 183 165 144 123 102 82 63 48 36 28 26 28 110 112 64 84 106 130 154 177 197 213 224 229 228 221 208 189 167 141 115 89 65 46 33 26 27 35 51 72 98 127 155 182 204 128 128 128 0 0 0 0 0 0 0 0 0 0 0
0 0 0 0 0 0 0 0 0 0 128 128 128 128 178 187 196 204 211 217 222 226 229 229 229 227 223 217 210 202 192 180 168 155 141 126 111 97 83 70 58 47 38 32 27 26 26 30 36 45 56 69 85 101 119 137 155 172 188 202 214 222 228 229 227 221 212 199 183 164 144 123 102 82 64 48 36 28 26 28 35 112 115 82 104 128 152 174 194 211 223 229 229 222 210 193 171 146 119 93 70 50 35 27 26 33 47 67 92 120 148 176 199 217 128 128 128 128 0 0 0 0 0 0 0 0 0 0
0 0 0 0 0 0 0 0 0 128 128 128 128 186 195 203 210 216 221 225 228 229 229 228 224 220 213 206 196 186 174 161 148 134 119 105 91 77 65 54 44 36 30 27 26 27 31 38 47 59 73 88 105 122 140 158 175 190 204 215 223 228 229 227 221 211 198 182 164 143 123 102 82 64 48 36 29 26 27 34 45 115 119 102 126 149 172 192 209 221 228 229 224 213 196 175 150 124 98 74 53 37 28 26 31 43 62 85 113 141 169 194 213 225 229 128 128 128 128 0 0 0 0 0 0 0 0 0
0 0 0 0 0 0 0 0 0 128 128 128 194 202 209 215 220 225 228 229 229 228 226 221 216 209 200 190 179 167 154 141 127 113 99 85 72 60 50 41 34 29 26 26 28 33 40 50 62 76 91 108 126 143 161 177 192 206 216 224 228 229 227 220 210 197 181 163 143 122 102 82 64 49 37 29 26 27 33 44 60 118 122 123 147 169 190 207 220 228 229 225 215 199 179 155 129 103 78 57 40 29 26 29 39 57 79 106 134 162 188 208 223 229 227 217 128 128 128 0 0 0 0 0 0 0 0 0
0 0 0 0 0 0 0 0 128 128 128 128 208 215 220 224 227 229 229 229 227 223 218 212 204 195 184 173 161 148 134 120 106 93 79 67 56 46 38 32 27 26 26 29 35 43 53 65 79 95 112 129 146 164 180 194 207 217 225 229 229 226 220 210 196 180 162 143 122 102 82 64 49 37 29 26 27 33 44 58 77 122 126 144 167 188 205 219 227 229 226 217 202 182 159 134 108 83 61 43 31 26 27 36 52 73 99 127 155 181 203 219 228 229 221 204 128 128 128 128 0 0 0 0 0 0 0 0
0 0 0 0 0 0 0 0 128 128 128 214 219 223 227 229 229 229 227 224 220 214 207 198 189 178 166 154 141 127 113 100 87 74 62 52 43 35 30 27 26 27 30 37 45 56 68 83 98 115 132 150 166 182 196 209 218 225 229 229 226 219 209 196 180 162 142 122 101 82 64 49 37 29 26 27 32 43 57 75 96 126 130 164 185 203 217 226 229 227 219 205 186 164 139 113 88 65 47 33 26 26 34 48 68 92 120 148 175 198 216 227 229 224 210 189 163 128 128 128 0 0 0 0 0 0 0 0
0 0 0 0 0 0 0 128 128 128 128 223 226 228 229 229 228 225 221 216 209 201 192 182 171 159 147 134 120 107 94 81 69 58 48 40 33 28 26 26 28 32 39 48 59 72 86 102 119 136 153 169 184 198 210 219 226 229 229 225 219 208 195 179 161 142 121 101 82 65 49 38 30 26 27 32 42 56 74 94 116 130 134 183 201 216 225 229 228 220 207 190 168 144 118 93 70 50 36 27 26 31 44 62 86 112 141 168 192 211 224 229 226 215 196 171 142 128 128 128 128 0 0 0 0 0 0 0
0 0 0 0 0 0 0 128 128 128 226 228 229 229 228 226 222 217 211 204 196 186 176 164 152 139 126 113 100 87 75 64 53 44 37 31 27 26 26 29 34 41 50 62 75 90 105 122 139 156 172 187 200 211 220 226 229 229 225 218 208 194 178 160 141 121 101 82 65 50 38 30 26 26 31 41 55 72 92 114 137 133 137 199 214 224 229 228 222 210 193 172 148 123 98 74 54 38 29 26 29 40 57 80 105 133 161 186 207 221 229 228 219 202 179 151 121 92 128 128 128 0 0 0 0 0 0 0
0 0 0 0 0 0 128 128 128 128 229 229 229 226 223 219 213 206 198 190 180 169 157 145 132 119 107 94 82 70 59 49 41 34 30 26 26 27 30 36 44 53 65 78 93 109 125 142 159 174 189 202 213 221 227 229 229 225 217 207 193 178 160 141 121 101 82 65 50 38 30 26 26 31 40 53 70 90 112 134 157 137 140 212 223 229 229 223 212 196 176 153 128 103 79 58 41 30 26 28 37 53 73 98 126 153 179 201 218 227 229 223 208 187 161 131 101 73 128 128 128 128 0 0 0 0 0 0
0 0 0 0 0 0 128 128 128 229 229 227 224 220 215 208 201 192 183 173 162 150 138 125 113 100 88 76 65 55 46 38 32 28 26 26 28 32 38 46 56 68 82 97 113 129 145 161 177 191 204 214 222 227 229 228 224 217 206 193 177 159 140 121 101 82 65 50 39 30 26 26 31 39 52 69 88 109 132 154 175 140 143 222 228 229 225 215 200 180 158 133 108 84 62 45 32 26 27 34 48 68 92 118 146 172 196 214 226 229 225 213 194 169 141 111 82 57 39 128 128 128 0 0 0 0 0 0
0 0 0 0 0 128 128 128 128 227 224 221 216 210 203 195 186 176 166 154 143 130 118 106 94 82 70 60 51 42 36 30 27 26 26 29 33 40 49 59 72 85 100 116 132 148 164 179 193 205 215 223 228 229 228 224 216 205 192 176 159 140 121 101 83 66 51 39 31 26 26 30 39 51 67 86 107 129 151 173 192 143 145 227 229 226 217 203 184 162 138 113 89 66 48 35 27 26 32 44 62 85 111 139 165 190 209 223 229 227 218 201 178 150 120 91 65 44 30 128 128 128 128 0 0 0 0 0
0 0 0 0 0 128 128 128 225 221 217 211 205 197 189 179 169 158 147 135 123 111 99 87 76 65 55 47 39 33 29 26 26 27 30 35 43 52 63 75 89 104 120 136 152 167 182 195 207 216 224 228 229 228 223 215 205 191 176 158 140 120 101 83 66 51 39 31 26 26 30 38 50 65 84 105 127 149 170 190 206 145 146 229 227 219 206 188 167 143 118 94 71 52 37 28 26 30 40 57 79 104 131 158 183 204 220 228 229 222 207 186 159 130 101 73 50 34 26 27 128 128 128 0 0 0 0 0
0 0 0 0 128 128 128 128 217 212 206 199 191 182 172 162 151 140 128 116 104 92 81 70 60 51 43 36 31 28 26 26 28 32 37 45 55 66 79 93 108 123 139 155 170 184 197 208 218 224 228 229 228 223 215 204 191 175 158 139 120 101 83 66 51 40 31 26 26 29 37 49 64 82 102 124 146 167 187 204 217 146 147 228 221 208 192 171 148 123 99 76 56 40 30 26 28 37 52 72 97 123 151 176 198 216 226 229 225 212 193 168 140 111 82 58 39 28 26 33 128 128 128 128 0 0 0 0
0 0 0 0 128 128 128 213 207 200 192 184 175 165 154 143 132 121 109 97 86 75 65 56 47 40 34 29 27 26 26 29 33 40 48 58 69 82 96 111 127 142 158 173 187 199 210 219 225 229 229 227 222 214 203 190 174 157 139 120 101 83 66 52 40 31 27 26 29 36 47 62 80 100 121 143 165 185 202 215 225 147 146 222 211 195 175 153 129 104 81 60 43 32 26 27 34 48 67 90 116 143 169 192 211 224 229 227 217 200 177 150 120 92 66 45 31 26 29 42 62 128 128 128 0 0 0 0
0 0 0 0 128 128 128 201 194 186 177 167 157 147 136 125 113 102 91 80 70 60 51 44 37 32 28 26 26 27 30 35 42 51 61 73 86 100 115 130 146 161 175 189 201 211 220 226 229 229 227 222 213 203 189 174 157 139 120 101 83 67 52 40 32 27 26 29 35 46 61 78 98 119 141 162 182 199 213 223 229 147 146 214 199 180 158 134 109 86 65 47 34 27 26 32 43 61 83 108 135 162 186 206 221 228 229 221 206 185 159 130 101 74 51 35 26 27 36 54 79 128 128 128 0 0 0 0
0 0 0 128 128 128 128 187 179 170 160 150 139 128 117 106 95 84 74 64 55 47 40 34 30 27 26 26 28 32 37 45 54 64 76 90 104 118 134 149 164 178 191 203 213 221 226 229 229 227 221 213 202 189 173 156 138 120 101 83 67 53 41 32 27 26 28 35 45 59 76 95 116 138 159 179 197 212 222 228 229 146 144 202 184 162 139 115 91 69 51 37 28 26 29 40 56 77 101 127 154 179 201 217 227 229 224 212 193 168 140 111 83 59 40 29 26 32 46 69 96 128 128 128 128 0 0 0
0 0 0 128 128 128 180 171 162 152 142 131 121 110 99 89 78 68 59 51 44 37 32 28 26 26 27 29 34 40 48 57 68 80 93 107 122 137 152 167 180 193 204 214 221 227 229 229 226 221 212 201 188 173 156 138 119 101 84 67 53 41 32 27 26 28 34 44 58 74 93 114 135 156 176 194 209 221 228 229 226 144 142 188 167 144 120 96 74 55 40 30 26 28 36 51 70 94 120 146 172 194 212 224 229 227 217 200 177 150 121 93 67 46 32 26 28 40 59 85 115 146 128 128 128 0 0 0
0 0 0 128 128 128 164 154 144 134 124 113 103 92 82 72 63 55 47 40 35 30 27 26 26 27 31 36 42 51 60 71 84 97 111 126 140 155 169 183 195 206 215 222 227 229 229 226 220 211 200 187 172 155 138 119 101 84 68 53 42 33 27 26 28 33 43 56 72 91 111 132 153 174 192 207 219 227 229 227 220 143 140 172 149 126 102 79 59 43 32 26 27 33 46 64 87 112 139 164 188 207 221 229 228 221 206 185 160 131 103 76 53 36 27 26 35 51 75 103 134 164 128 128 128 0 0 0
0 0 128 128 128 128 146 136 126 116 106 96 86 76 67 58 50 43 37 32 29 26 26 26 29 32 38 45 54 64 75 87 101 115 129 144 158 172 185 197 208 216 223 228 229 229 225 219 211 200 187 171 155 137 119 101 84 68 54 42 33 28 26 27 33 42 55 70 89 109 130 151 171 189 205 217 226 229 228 222 211 140 137 154 131 107 84 64 47 34 27 26 31 42 59 80 104 131 157 181 202 218 227 229 224 212 193 169 141 113 85 61 41 29 26 30 44 65 91 122 152 181 128 128 128 128 0 0
0 0 128 128 128 138 129 119 109 99 89 79 70 61 53 46 40 34 30 27 26 26 27 30 34 40 48 57 67 79 91 105 118 133 147 161 175 188 199 209 218 224 228 229 229 225 219 210 199 186 171 154 137 119 101 84 68 54 42 34 28 26 27 32 41 53 69 86 106 127 148 168 187 203 216 225 229 229 223 213 199 137 133 136 113 90 68 50 37 28 26 29 38 54 73 97 123 149 174 196 213 225 229 227 217 200 178 151 123 95 69 48 33 26 28 38 56 80 109 140 170 196 216 128 128 128 0 0
0 0 128 128 128 121 111 101 92 82 73 64 56 49 42 37 32 29 26 26 26 28 32 37 43 51 60 71 82 95 108 122 136 150 164 178 190 201 211 219 225 228 229 228 225 218 209 198 185 170 154 137 119 102 85 69 55 43 34 28 26 27 32 40 52 67 84 103 124 145 165 184 200 214 223 229 229 225 216 202 185 134 130 118 95 73 55 40 30 26 27 35 49 67 90 115 141 166 189 208 222 229 228 221 207 186 161 133 105 78 55 38 28 26 33 48 70 97 128 158 186 208 223 128 128 128 0 0
0 0 128 128 128 103 94 85 76 67 59 52 45 39 34 30 27 26 26 27 29 33 39 46 54 64 74 86 99 112 126 140 154 167 180 192 203 212 220 225 229 229 228 224 218 209 198 185 170 154 137 119 102 85 69 55 43 34 28 26 26 31 39 50 65 82 101 121 142 162 181 198 212 222 228 229 226 218 205 189 169 131 127 101 79 59 43 32 26 26 32 44 61 83 107 133 158 182 203 218 227 229 224 212 194 170 144 115 88 63 43 31 26 29 41 60 86 115 146 175 200 218 228 128 128 128 0 0
0 128 128 128 128 87 78 70 62 54 47 41 36 32 28 26 26 26 28 31 35 41 49 57 67 78 90 103 116 129 143 157 170 183 194 205 213 221 226 229 229 228 224 217 208 197 184 169 153 136 119 102 85 70 56 44 35 29 26 26 30 38 49 63 80 98 118 139 159 178 195 209 220 227 229 227 220 208 193 174 152 128 124 84 64 47 35 27 26 30 40 56 76 99 125 150 175 196 213 225 229 227 217 201 179 154 126 98 72 50 35 26 27 35 52 75 103 133 163 190 211 225 229 128 128 128 128 0
0 128 128 128 80 72 64 57 50 43 38 33 30 27 26 26 27 29 33 38 44 52 61 71 82 94 106 120 133 147 160 173 185 196 206 215 221 226 229 229 227 223 216 207 196 183 169 153 136 119 102 85 70 56 44 35 29 26 26 30 37 128 128 128 128 128 128 156 175 192 207 219 226 229 228 222 211 197 179 158 135 125 120 69 51 37 29 26 28 37 51 69 92 117 142 167 190 208 222 229 229 221 208 188 163 136 108 81 58 40 29 26 31 44 65 91 120 151 179 203 220 229 228 217 128 128 128 0
0 128 128 128 66 59 52 45 40 35 31 28 26 26 26 28 31 35 40 47 55 64 74 86 98 110 123 137 150 163 176 187 198 208 216 222 227 229 229 227 223 216 207 196 183 168 153 136 119 102 86 70 57 45 36 29 26 26 128 128 128 128 128 128 128 128 128 128 128 128 217 225 229 229 224 214 200 183 163 141 118 121 117 55 41 31 26 27 34 46 63 84 108 134 159 183 203 218 227 229 225 213 196 173 147 119 91 66 46 32 26 28 38 55 79 108 138 167 193 214 226 229 223 208 128 128 128 0
0 128 128 128 54 47 42 37 32 29 27 26 26 27 29 32 37 43 50 58 68 78 89 101 114 127 140 153 166 178 190 200 209 217 223 227 229 229 227 222 215 206 195 182 168 152 136 119 102 86 71 57 45 36 30 26 26 128 128 128 128 128 128 128 128 128 128 128 128 128 128 229 229 225 217 204 187 168 146 124 101 118 115 44 33 27 26 31 42 57 77 101 126 151 175 196 213 224 229 227 218 203 182 157 129 102 76 53 37 27 26 33 47 69 95 125 155 183 206 222 229 227 216 196 128 128 128 0
0 128 128 128 43 38 34 30 28 26 26 26 28 30 34 40 46 53 62 72 82 93 105 118 131 144 156 169 181 192 202 211 218 224 228 229 229 226 222 215 206 195 182 167 152 136 119 103 86 71 58 46 37 30 26 128 128 128 128 128 128 128 128 128 128 128 128 128 128 128 128 128 128 219 207 192 173 152 129 107 85 116 113 36 28 26 29 38 52 71 93 117 143 167 189 208 221 228 229 222 209 190 167 140 112 85 62 43 30 26 29 40 59 84 112 142 171 196 216 227 229 222 206 182 128 128 128 0
0 128 128 128 35 31 29 27 26 26 27 29 32 37 42 49 57 66 75 86 97 109 122 134 147 160 172 183 194 204 212 219 225 228 229 229 226 221 214 205 194 181 167 152 136 119 103 87 72 58 47 37 30 26 128 128 128 128 128 128 128 128 128 128 128 128 128 128 128 128 128 128 128 128 196 178 157 135 113 91 70 113 111 30 26 27 34 47 64 85 109 134 159 182 202 217 227 229 226 215 198 176 151 123 96 71 50 35 27 27 35 50 73 100 129 159 186 208 223 229 226 214 194 167 128 128 128 0
128 128 128 119 29 27 26 26 26 28 30 34 39 45 52 60 69 79 90 101 113 125 138 150 163 175 186 196 206 214 220 225 228 229 229 226 221 213 204 193 181 167 151 136 119 103 87 72 59 47 38 31 27 26 128 128 128 128 128 128 128 128 128 128 128 128 128 128 128 128 128 128 128 128 182 163 141 119 96 76 57 112 110 26 26 32 42 58 78 101 126 151 174 195 212 224 229 228 220 205 185 161 134 106 80 58 40 29 26 30 43 62 87 116 146 174 199 217 228 229 221 204 180 151 119 128 128 128
128 128 128 28 26 26 26 27 29 32 37 42 48 56 64 73 83 94 105 117 129 141 154 166 177 188 198 207 215 221 226 229 229 228 225 220 213 204 193 180 166 151 135 119 103 88 73 59 48 38 31 27 26 128 128 128 128 128 128 128 128 128 128 128 128 128 128 128 128 128 128 128 128 128 128 147 125 102 81 62 46 110 109 26 29 38 53 71 93 117 142 166 188 207 220 228 229 223 211 193 171 145 117 91 66 46 33 26 27 36 53 76 103 133 162 188 210 224 229 226 213 192 165 134 102 128 128 128
128 128 128 26 26 26 28 31 34 39 45 51 59 68 77 87 98 109 121 133 145 157 169 180 190 200 209 216 222 226 229 229 228 225 220 212 203 192 180 166 151 135 119 104 88 73 60 48 39 32 27 26 128 128 128 128 128 128 128 128 128 128 128 128 128 128 128 128 128 128 128 128 128 128 128 128 109 87 67 51 38 109 108 27 35 47 64 85 109 133 158 181 201 216 226 229 226 217 201 180 155 128 101 76 54 38 28 26 32 45 65 91 119 149 177 201 218 228 229 220 203 179 149 118 87 128 128 128
128 128 128 26 27 29 33 37 42 48 55 63 71 81 91 102 113 125 137 148 160 172 182 193 202 210 217 223 227 229 229 228 224 219 212 202 192 179 166 151 135 120 104 89 74 61 49 39 32 27 26 27 128 128 128 128 128 128 128 128 128 128 128 128 128 128 128 128 128 128 128 128 128 128 128 128 93 73 55 41 31 108 109 32 43 58 78 100 125 149 173 194 211 223 229 228 221 208 189 166 139 112 86 63 44 31 26 28 38 56 79 106 136 164 190 211 225 229 225 212 191 164 133 101 72 128 128 128
128 128 128 28 31 35 39 45 51 58 66 75 85 95 106 117 129 140 152 163 174 185 195 204 212 218 224 227 229 229 228 224 218 211 202 191 179 165 151 135 120 104 89 75 61 50 40 33 28 26 26 30 128 128 128 128 128 128 128 128 128 128 128 128 128 128 128 128 128 128 128 128 128 128 128 128 79 60 45 34 27 108 109 39 53 71 92 116 141 165 187 205 219 227 229 225 214 197 175 150 123 97 72 51 36 27 26 33 47 68 94 122 151 179 202 219 228 228 220 202 178 148 117 86 59 128 128 128
128 128 128 33 37 42 48 55 62 70 79 89 99 110 121 132 144 155 166 177 187 197 206 213 219 224 228 229 229 227 224 218 211 201 191 178 165 151 135 120 105 89 75 62 50 41 33 28 26 26 30 128 128 128 128 128 128 128 128 128 128 128 128 128 128 128 128 128 128 128 128 128 128 128 128 128 128 49 37 29 26 109 110 47 64 84 107 132 156 179 199 214 225 229 227 219 204 185 161 135 108 82 59 42 30 26 29 40 58 81 109 138 167 192 212 225 229 225 212 190 163 133 101 72 48 128 128 128
128 128 128 40 45 51 58 66 74 83 93 103 114 125 136 147 158 169 180 190 199 207 214 220 225 228 229 229 227 223 217 210 201 190 178 165 150 135 120 105 90 76 63 51 41 34 28 26 26 29 35 128 128 128 128 128 128 128 128 128 128 128 128 128 128 128 128 128 128 128 128 128 128 128 128 128 128 40 31 26 26 110 112 58 77 99 123 147 171 192 209 222 228 229 223 211 193 171 146 119 93 69 49 34 27 26 34 49 70 96 124 153 181 203 220 228 228 219 202 177 148 117 86 60 39 128 128 128
128 128 128 48 55 62 70 78 87 97 107 118 129 140 151 162 172 182 192 201 209 216 221 226 228 229 229 227 223 217 209 200 190 178 164 150 136 120 105 91 76 63 52 42 34 29 26 26 29 34 42 128 128 128 128 128 128 128 128 128 128 128 128 128 128 128 128 128 128 128 128 128 128 128 128 128 128 33 27 26 29 111 113 70 91 114 138 162 184 203 217 226 229 226 217 201 181 157 131 104 79 57 40 29 26 30 41 60 83 111 140 168 193 213 225 229 225 211 190 163 133 102 73 49 33 128 128 128
128 128 128 58 66 74 82 92 101 111 122 133 143 154 165 175 185 194 203 210 217 222 226 229 229 229 226 222 216 209 200 189 177 164 150 136 121 106 91 77 64 53 43 35 29 26 26 28 33 41 51 128 128 128 128 128 128 128 128 128 128 128 128 128 128 128 128 128 128 128 128 128 128 128 128 128 128 29 26 28 35 112 115 83 105 129 153 176 196 212 223 229 228 221 208 190 167 142 115 89 66 47 33 26 27 35 50 72 98 126 155 182 204 220 229 228 219 202 177 148 117 87 60 40 28 128 128 128
128 128 128 70 78 87 96 105 116 126 136 147 158 168 178 187 196 205 212 218 223 227 229 229 229 226 222 216 208 199 189 177 164 150 136 121 106 92 78 65 53 43 35 30 26 26 28 32 40 50 62 128 128 128 128 128 128 128 128 128 128 128 128 128 128 128 128 128 128 128 128 128 128 128 128 128 128 26 26 32 42 114 118 97 120 144 167 188 206 220 227 229 225 214 198 177 153 127 101 76 55 38 28 26 30 42 61 85 112 141 169 194 213 225 229 225 211 190 164 133 102 74 50 33 26 128 128 128
128 128 128 82 91 100 110 120 130 140 151 161 171 181 190 198 206 213 219 224 227 229 229 228 226 221 215 208 199 188 177 164 150 136 121 107 92 79 66 54 44 36 30 27 26 27 31 38 48 60 74 128 128 128 128 128 128 128 128 128 128 128 128 128 128 128 128 128 128 128 128 128 128 128 128 128 128 26 29 38 51 116 120 111 135 158 180 200 215 225 229 228 220 206 187 164 139 112 87 64 45 32 26 27 36 51 73 99 127 156 182 204 220 229 228 219 202 178 149 118 88 61 41 29 26 128 128 128
128 128 128 95 104 114 124 134 144 154 164 174 183 192 200 208 214 220 224 227 229 229 228 225 221 215 207 198 188 176 164 150 136 122 107 93 79 67 55 45 37 31 27 26 27 31 37 46 58 71 87 103 128 128 128 128 128 128 128 128 128 128 128 128 128 128 128 128 128 128 128 128 128 128 128 128 26 27 34 45 61 119 123 125 149 172 192 209 221 228 229 224 212 196 174 150 124 98 74 53 37 28 26 31 43 62 86 113 142 170 194 213 225 229 225 212 191 165 135 104 75 51 34 26 28 128 128 128
128 128 128 108 118 128 138 147 157 167 177 186 194 202 209 216 221 225 228 229 229 228 225 220 214 207 198 188 176 164 150 136 122 108 94 80 67 56 46 37 31 27 26 26 30 36 45 56 69 84 100 117 128 128 128 128 128 128 128 128 128 128 128 128 128 128 128 128 128 128 128 128 128 128 128 128 26 31 41 55 72 121 125 140 163 184 203 217 226 229 227 218 204 184 161 136 110 84 62 44 31 26 27 36 52 74 100 128 156 182 204 220 229 228 219 203 179 151 120 90 63 42 29 26 32 128 128 128
128 128 128 122 132 141 151 161 170 179 188 196 204 211 217 222 226 228 229 229 228 225 220 214 206 197 187 176 163 150 137 122 108 94 81 68 57 47 38 32 28 26 26 29 35 43 54 66 81 97 114 131 128 128 128 128 128 128 128 128 128 128 128 128 128 128 128 128 128 128 128 128 128 128 128 128 29 36 49 65 85 124 128 154 176 196 212 223 229 229 223 211 193 172 147 121 96 72 52 36 28 26 31 44 63 86 114 142 170 194 213 225 229 225 212 192 166 136 106 77 53 35 26 27 38 128 128 128
128 128 128 136 145 155 164 173 182 191 199 206 212 218 223 226 228 229 229 227 224 219 213 206 197 187 176 163 150 137 123 109 95 82 69 58 48 39 32 28 26 26 29 34 42 52 64 78 93 110 127 145 162 128 128 128 128 128 128 128 128 128 128 128 128 128 128 128 128 128 128 128 128 128 128 27 33 43 58 77 98 126 131 167 188 205 219 227 229 226 217 202 182 159 133 107 83 61 43 31 26 28 37 53 74 100 128 156 182 204 220 228 228 220 204 181 153 122 92 65 44 30 26 31 46 128 128 128
128 128 128 149 158 167 176 185 193 201 208 214 219 223 227 229 229 229 227 224 219 213 205 197 187 175 163 150 137 123 109 96 83 70 59 48 40 33 28 26 26 28 34 41 51 63 77 92 108 124 141 158 175 190 128 128 128 128 128 128 128 128 128 128 128 128 128 128 128 128 128 128 128 128 26 30 39 52 69 89 111 129 133 179 198 214 224 229 228 222 209 191 170 145 120 94 71 51 36 27 26 31 44 63 86 113 142 169 193 213 225 229 226 213 194 168 139 108 79 55 36 27 27 36 55 128 128 128
0 128 128 128 170 179 187 195 202 209 215 220 224 227 229 229 229 227 223 219 212 205 196 186 175 163 151 137 124 110 97 83 71 60 49 41 34 29 26 26 29 34 43 53 65 79 94 110 126 142 157 173 187 200 128 128 128 128 128 128 128 128 128 128 128 128 128 128 128 128 128 128 128 128 28 35 46 62 81 102 125 131 136 191 208 220 228 229 225 215 200 180 157 132 106 81 60 42 31 26 28 37 53 74 99 127 155 181 203 219 228 229 221 205 183 155 125 95 68 46 31 26 30 43 128 128 128 0
0 128 128 128 182 190 197 204 211 216 221 225 227 229 229 229 226 223 218 212 205 196 186 175 163 151 138 124 111 97 84 72 61 50 41 34 28 26 26 30 36 45 57 70 85 100 116 132 147 162 176 189 200 210 219 128 128 128 128 128 128 128 128 128 128 128 128 128 128 128 128 128 128 26 31 41 55 73 93 115 138 134 138 201 215 225 229 228 221 208 190 168 144 118 93 70 50 36 27 26 31 44 62 86 113 141 168 192 212 224 229 226 215 196 171 142 111 82 57 38 27 26 34 52 128 128 128 0
0 128 128 128 192 199 206 212 217 222 225 228 229 229 228 226 223 218 212 204 195 186 175 163 151 138 125 111 98 85 73 62 51 42 34 28 26 26 31 38 49 61 76 92 108 125 141 156 170 183 194 204 213 220 225 229 229 128 128 128 128 128 128 128 128 128 128 128 128 128 128 27 26 29 37 49 65 84 106 128 151 136 140 209 221 228 229 225 214 199 179 156 131 105 81 59 42 31 26 28 37 52 73 98 126 154 180 202 218 228 229 222 207 185 158 128 98 71 48 32 26 29 41 62 128 128 128 0
0 128 128 128 201 208 213 218 223 226 228 229 229 228 226 222 217 211 204 195 186 175 163 151 138 125 112 99 86 74 63 52 42 34 28 26 27 32 41 53 67 83 100 118 135 151 166 180 192 202 211 218 223 227 229 229 228 223 128 128 128 128 128 128 128 128 128 128 128 128 29 26 27 33 43 58 76 96 119 141 164 138 142 216 226 229 228 220 207 189 167 143 118 92 70 50 36 27 26 31 43 62 85 111 139 166 191 210 224 229 227 216 198 174 145 115 86 60 40 28 26 33 49 72 128 128 128 0
0 128 128 128 209 215 219 223 226 228 229 229 228 226 222 217 211 203 195 185 175 164 151 139 126 113 100 87 75 64 53 42 34 28 26 27 33 43 57 73 91 109 128 146 163 178 191 201 210 217 223 227 229 229 229 227 222 216 208 196 181 128 128 128 128 128 128 52 40 31 26 26 30 39 51 68 87 109 131 154 176 140 143 222 228 229 224 214 198 178 155 130 105 81 59 42 31 26 27 36 51 72 97 124 152 178 200 217 227 229 223 209 188 162 132 102 74 51 34 26 27 38 57 84 128 128 128 0
0 128 128 128 128 220 224 227 229 229 229 228 225 221 216 210 203 195 185 175 164 152 139 127 114 101 88 76 65 54 43 34 28 26 28 34 45 60 78 98 118 138 157 174 189 201 211 218 224 227 229 229 229 227 223 219 213 206 196 184 170 152 132 112 93 74 58 44 34 28 26 28 34 45 60 78 99 121 144 166 186 142 144 226 229 227 219 206 188 167 143 117 93 70 50 36 28 26 31 43 60 83 109 137 164 189 209 223 229 227 218 200 177 149 119 90 64 43 30 26 31 45 67 128 128 128 128 0
0 0 128 128 128 225 227 229 229 229 228 225 221 216 210 203 194 185 175 164 152 140 127 114 102 89 77 66 55 44 35 28 26 28 35 47 63 82 104 126 147 166 184 198 210 218 224 228 229 229 228 225 222 218 213 207 200 192 182 170 156 139 120 100 81 64 50 38 30 26 26 31 40 53 70 90 111 134 156 177 196 143 145 229 229 224 213 198 178 155 130 105 81 60 43 31 26 27 36 50 70 95 122 150 176 198 216 226 229 224 211 191 166 137 107 78 54 37 27 26 35 53 78 128 128 128 0 0
0 0 128 128 128 228 229 229 229 227 225 221 216 210 202 194 185 175 164 152 140 128 115 103 90 79 67 56 45 36 29 26 27 35 47 65 85 108 132 154 174 192 206 217 224 228 229 229 227 223 219 214 209 203 197 190 182 174 164 153 140 125 107 89 71 55 42 33 27 26 28 36 47 62 81 101 123 146 168 188 205 144 146 229 227 219 206 188 167 143 118 93 70 51 37 28 26 30 42 59 81 107 134 161 186 207 221 229 228 220 203 181 154 124 95 68 46 32 26 29 42 62 90 128 128 128 0 0
0 0 128 128 128 229 229 229 227 224 220 215 209 202 194 185 175 164 153 141 129 116 104 92 80 69 58 47 37 29 26 27 34 47 65 87 111 136 159 180 198 212 222 227 229 229 226 221 216 209 203 196 189 183 176 169 162 154 145 135 123 110 95 78 61 47 36 29 26 27 32 42 55 72 92 113 136 158 179 197 212 145 146 229 224 213 198 178 155 131 106 82 61 44 32 26 27 35 49 68 92 119 147 173 196 214 225 229 225 214 195 170 142 112 83 58 39 28 26 33 49 72 101 128 128 128 0 0
0 0 128 128 128 128 229 227 224 220 215 209 202 194 185 175 164 153 141 129 117 105 93 81 70 59 49 39 31 26 26 33 45 63 86 111 137 162 184 202 216 225 229 229 226 221 214 206 197 189 181 173 166 159 152 146 139 132 124 116 106 94 81 67 53 40 32 27 26 29 37 49 64 82 103 125 147 169 189 205 218 146 147 227 219 206 189 167 144 119 94 71 52 37 28 26 30 40 57 79 104 131 158 183 204 220 228 229 221 207 185 159 130 100 73 50 34 26 27 38 57 83 128 128 128 128 0 0
0 0 0 128 128 128 226 224 220 215 209 202 194 185 175 165 154 142 130 118 106 94 82 71 61 51 41 32 27 26 31 42 60 83 109 136 162 186 205 218 227 229 228 223 215 205 195 184 174 164 156 148 140 134 128 122 116 110 104 97 89 79 69 57 45 35 28 26 27 33 43 57 74 93 115 137 159 179 197 212 223 146 147 224 214 198 179 156 132 107 83 62 45 32 26 27 34 47 66 89 116 143 169 193 212 224 229 227 216 198 175 147 118 89 63 43 30 26 31 44 66 94 128 128 128 0 0 0
0 0 0 128 128 128 223 219 214 208 201 194 185 175 165 154 143 131 119 107 95 84 72 62 53 43 34 28 26 29 39 55 78 104 133 160 185 205 219 227 229 226 219 209 197 184 171 159 148 138 129 121 114 109 103 99 94 90 85 79 73 65 57 48 39 31 26 26 30 38 50 65 84 104 126 148 169 189 205 218 226 147 146 220 207 189 168 145 120 96 73 54 38 29 26 29 39 55 76 100 127 154 180 201 218 227 229 223 210 190 164 135 106 78 54 37 27 26 35 52 76 105 128 128 128 0 0 0
0 0 0 128 128 128 128 214 208 201 193 185 175 165 155 143 132 120 108 96 85 74 64 54 45 37 29 26 27 35 50 71 97 126 155 182 203 219 227 229 225 217 204 190 175 160 146 133 122 112 103 96 90 86 81 78 74 71 67 63 58 53 47 40 33 28 26 27 33 44 57 75 94 115 137 159 180 198 212 223 229 147 146 214 199 180 158 134 109 85 64 46 33 27 26 32 45 63 86 112 139 165 189 209 222 229 228 219 202 180 153 124 95 68 47 32 26 28 40 60 86 128 128 128 128 0 0 0
0 0 0 0 128 128 128 208 201 193 185 176 166 155 144 133 121 109 98 86 75 65 56 47 39 31 26 26 31 44 63 89 117 147 176 199 217 227 229 225 215 202 185 168 151 135 120 108 97 88 80 74 69 66 63 60 57 55 53 50 47 43 38 33 29 26 26 30 38 50 66 84 105 126 148 169 189 205 218 226 229 146 145 208 191 170 147 122 98 75 55 40 30 26 28 37 52 72 96 123 150 175 198 215 226 229 225 213 194 170 142 113 84 59 40 29 26 32 47 69 97 128 128 128 0 0 0 0
0 0 0 0 128 128 128 201 193 185 176 166 156 145 134 122 111 99 88 77 67 57 48 41 34 28 26 28 38 55 78 106 137 167 193 213 225 229 226 216 201 183 164 145 127 111 97 85 75 67 61 56 53 50 48 46 44 43 41 40 37 35 32 29 26 26 28 34 44 58 75 94 116 137 159 179 197 212 222 228 229 146 144 200 182 160 136 111 88 66 48 35 27 26 31 43 60 82 107 134 161 185 205 220 228 229 221 207 185 160 131 102 74 52 35 26 27 36 54 79 108 128 128 128 0 0 0 0
0 0 0 0 128 128 128 128 185 176 167 156 146 135 123 112 100 89 78 68 58 50 42 36 30 26 26 33 47 67 94 124 155 183 207 222 229 228 218 204 185 164 143 123 105 90 77 66 58 51 47 43 40 38 37 36 35 34 33 32 31 29 28 26 26 26 30 39 51 66 84 105 126 148 169 188 205 217 226 229 228 145 143 192 172 149 125 101 78 58 42 31 26 27 35 49 68 92 118 145 171 194 212 224 229 227 217 199 176 149 120 91 65 45 31 26 29 42 62 89 128 128 128 128 0 0 0 0
0 0 0 0 0 128 128 128 176 167 157 146 136 124 113 102 91 80 70 60 51 44 37 32 27 26 29 39 56 80 109 140 171 197 217 227 229 222 208 189 167 145 123 103 86 72 60 51 45 40 36 34 32 31 30 29 29 29 28 28 27 26 26 26 26 29 34 44 58 75 94 115 137 158 178 196 211 222 228 229 225 144 141 184 162 139 115 91 69 50 36 28 26 30 40 56 77 102 129 155 180 201 218 227 229 224 211 191 166 138 109 81 57 39 28 26 33 48 71 99 128 128 128 0 0 0 0 0
0 0 0 0 0 128 128 128 128 158 147 137 126 114 103 92 82 71 62 53 45 38 33 28 26 27 33 46 67 93 124 155 184 208 223 229 226 214 196 174 150 127 105 86 70 58 48 41 36 32 30 28 27 27 26 26 26 26 26 26 26 26 26 26 28 32 39 51 66 84 104 126 147 168 187 204 217 225 229 228 222 143 140 175 152 128 104 81 61 44 32 26 26 33 46 64 87 112 139 165 189 208 222 229 228 220 204 183 156 128 99 72 50 34 26 27 37 55 80 128 128 128 128 0 0 0 0 0
0 0 0 0 0 0 128 128 128 148 138 127 116 105 94 83 73 63 54 46 40 34 30 26 26 29 38 54 77 106 137 168 196 216 227 229 221 205 184 160 135 111 90 72 58 47 39 33 30 28 26 26 26 26 26 26 26 26 26 26 26 26 27 28 31 36 45 58 74 94 114 136 157 177 195 210 221 228 229 226 217 142 139 166 142 118 94 72 53 38 29 26 28 38 53 73 97 123 149 175 197 214 225 229 226 215 197 174 146 117 89 64 43 30 26 30 42 63 89 128 128 128 0 0 0 0 0 0
0 0 0 0 0 0 128 128 128 128 128 117 106 95 85 75 65 56 48 41 35 30 27 26 27 32 44 63 88 117 149 179 204 222 229 227 215 196 173 147 121 98 78 61 48 39 33 29 27 26 26 26 26 26 27 27 27 27 27 27 28 28 30 32 35 41 51 65 83 103 124 146 166 186 202 216 225 229 229 223 212 141 137 156 132 108 85 64 47 34 27 26 31 43 60 81 106 133 159 183 204 219 228 229 223 209 189 164 136 107 80 56 38 28 26 33 48 71 128 128 128 128 0 0 0 0 0 0
0 0 0 0 0 0 0 128 128 128 119 108 97 87 76 67 58 50 42 36 31 28 26 26 28 36 50 71 97 128 159 188 211 225 229 224 209 188 162 136 110 87 68 53 42 34 29 27 26 26 26 27 28 28 29 29 29 29 29 30 30 31 33 36 40 47 58 73 92 113 134 155 175 193 209 220 227 229 227 219 206 139 135 146 122 99 76 57 41 30 26 27 35 49 68 91 116 143 168 192 210 223 229 228 219 203 181 155 126 97 71 49 34 26 27 37 55 80 128 128 128 0 0 0 0 0 0 0
0 0 0 0 0 0 0 128 128 128 128 99 88 78 69 60 51 44 38 33 29 26 26 27 31 41 56 79 106 137 168 195 216 227 229 220 203 180 154 127 102 79 61 47 37 31 27 26 26 26 27 29 30 31 31 32 32 32 32 33 34 35 37 40 45 53 65 82 101 122 144 164 184 200 214 224 229 229 224 214 200 138 134 137 113 89 68 50 36 28 26 29 40 55 76 100 126 152 177 199 216 226 229 225 214 196 172 145 116 88 63 43 30 26 30 42 62 128 128 128 128 0 0 0 0 0 0 0
0 0 0 0 0 0 0 0 128 128 128 90 80 71 61 53 46 39 34 30 27 26 26 28 34 45 63 86 114 145 175 201 219 229 228 217 198 174 147 120 95 73 56 43 34 29 26 26 26 27 29 31 32 33 34 35 35 35 35 36 37 39 41 45 51 60 73 90 111 132 153 173 191 207 219 226 229 228 221 209 193 136 132 127 103 81 61 44 32 26 26 32 45 62 84 109 136 162 185 205 220 228 229 222 208 188 163 135 107 79 56 38 28 26 33 48 70 128 128 128 0 0 0 0 0 0 0 0
0 0 0 0 0 0 0 0 128 128 128 128 73 63 55 47 41 35 31 27 26 26 27 31 38 50 69 92 121 151 180 205 222 229 227 214 195 170 142 115 91 70 53 41 33 28 26 26 27 28 30 32 34 35 36 37 37 38 38 39 40 42 45 50 57 66 80 99 120 141 162 181 198 212 222 228 229 225 216 203 185 134 130 118 95 73 54 39 29 26 28 36 51 70 93 118 145 170 193 211 224 229 228 218 202 181 154 126 98 71 49 34 26 27 37 54 128 128 128 128 0 0 0 0 0 0 0 0
0 0 0 0 0 0 0 0 0 128 128 128 65 57 49 42 36 32 28 26 26 26 29 33 42 55 74 98 126 156 184 207 223 229 226 213 192 167 140 113 89 68 52 40 32 27 26 26 27 29 31 33 35 37 38 39 39 40 41 42 43 46 49 55 62 73 88 108 129 150 170 189 204 217 225 229 228 222 212 196 178 133 128 109 86 65 48 35 27 26 30 41 57 78 102 128 154 178 200 216 226 229 225 214 196 172 145 117 89 64 44 31 26 29 41 61 128 128 128 0 0 0 0 0 0 0 0 0
0 0 0 0 0 0 0 0 0 128 128 128 128 51 44 38 33 29 27 26 26 28 31 37 46 60 79 103 131 160 187 209 224 229 225 212 191 166 139 112 88 68 51 40 32 27 26 26 27 29 31 34 36 37 39 40 41 42 43 44 46 49 53 59 68 80 96 117 138 158 178 195 210 221 228 229 227 219 206 190 170 131 127 100 78 58 43 31 26 27 33 46 64 86 111 137 162 186 206 220 228 229 222 209 189 164 136 108 81 57 39 28 26 32 46 128 128 128 128 0 0 0 0 0 0 0 0 0
0 0 0 0 0 0 0 0 0 0 128 128 128 128 39 34 30 27 26 26 27 30 35 41 50 65 84 108 135 163 189 210 224 229 225 212 192 167 140 114 90 69 53 41 33 28 26 26 27 29 31 33 35 37 39 40 41 43 44 46 48 52 57 64 73 87 105 125 146 166 185 202 215 224 229 229 224 214 200 182 162 130 125 92 71 52 38 29 26 28 37 51 71 94 119 145 171 193 211 224 229 228 219 203 181 156 127 99 73 51 35 27 27 35 128 128 128 128 0 0 0 0 0 0 0 0 0 0
0 0 0 0 0 0 0 0 0 0 0 128 128 128 36 31 28 26 26 26 29 33 38 45 55 69 88 112 138 165 190 211 224 229 225 213 193 169 143 117 93 72 55 43 34 29 26 26 26 28 30 32 34 36 38 40 41 43 45 47 50 54 60 68 79 94 113 134 154 174 192 207 219 226 229 228 221 210 194 175 153 128 124 84 64 47 34 27 26 31 41 57 78 102 128 154 178 199 216 226 229 226 214 197 174 147 119 91 66 45 32 26 28 39 128 128 128 0 0 0 0 0 0 0 0 0 0 0
0 0 0 0 0 0 0 0 0 0 0 128 128 128 128 29 27 26 26 28 31 36 42 50 60 74 93 115 140 166 191 211 224 229 226 215 196 173 148 122 98 77 59 46 37 30 27 26 26 27 29 31 33 35 37 39 40 42 45 48 51 56 63 72 85 101 121 142 162 181 198 212 222 228 229 226 217 204 188 168 145 126 122 77 57 42 31 26 27 33 46 64 86 110 136 162 185 205 220 228 229 223 210 190 166 139 110 83 59 41 29 26 31 128 128 128 128 0 0 0 0 0 0 0 0 0 0 0
0 0 0 0 0 0 0 0 0 0 0 0 128 128 128 128 26 26 27 30 34 40 47 55 65 79 97 118 142 167 190 210 223 229 227 217 200 178 153 128 104 83 65 51 40 33 28 26 26 26 27 29 31 33 35 37 39 42 44 48 52 58 66 77 91 109 129 150 170 188 204 216 225 229 229 223 213 199 181 160 137 125 121 70 52 38 29 26 28 37 51 70 93 119 145 170 192 210 223 229 228 220 205 184 158 130 102 76 53 36 27 26 128 128 128 128 0 0 0 0 0 0 0 0 0 0 0 0
0 0 0 0 0 0 0 0 0 0 0 0 0 128 128 128 128 26 29 32 37 44 52 61 71 84 101 121 144 167 190 209 222 229 228 219 204 184 160 136 112 90 72 57 45 36 31 27 26 26 26 28 29 31 33 35 38 40 44 48 53 60 69 81 97 117 137 158 177 194 209 220 227 229 227 220 209 193 174 152 129 123 119 63 46 34 27 26 30 41 57 77 101 127 152 177 198 215 226 229 226 216 199 177 150 122 94 69 48 33 26 128 128 128 128 0 0 0 0 0 0 0 0 0 0 0 0 0
0 0 0 0 0 0 0 0 0 0 0 0 0 0 128 128 128 128 31 35 41 48 57 67 78 90 106 124 146 168 189 208 221 229 229 222 208 190 168 144 121 99 80 64 51 41 34 29 27 26 26 26 28 29 31 33 36 39 43 48 54 62 72 86 104 124 145 165 184 200 213 223 228 229 225 217 204 187 167 145 121 122 118 57 42 31 26 27 33 45 63 84 109 134 160 184 204 219 227 229 224 212 193 170 143 114 87 62 43 30 128 128 128 128 0 0 0 0 0 0 0 0 0 0 0 0 0 0
0 0 0 0 0 0 0 0 0 0 0 0 0 0 128 128 128 128 33 38 45 53 62 73 84 97 111 128 148 168 188 206 220 228 229 224 212 196 176 153 131 109 89 72 58 47 39 33 29 27 26 26 26 28 29 32 34 38 42 47 55 64 76 92 111 132 152 172 190 205 217 225 229 228 223 213 198 180 160 137 114 121 117 52 38 29 26 28 36 50 69 91 116 142 167 190 209 222 229 229 221 207 187 162 135 107 80 57 39 28 128 128 128 128 0 0 0 0 0 0 0 0 0 0 0 0 0 0
0 0 0 0 0 0 0 0 0 0 0 0 0 0 0 128 128 128 128 42 49 58 68 79 91 104 117 132 150 169 188 205 218 227 229 226 216 202 184 163 141 120 100 82 67 54 45 37 32 29 27 26 26 26 28 30 33 36 41 48 56 67 81 99 119 139 159 178 195 210 220 227 229 227 220 209 193 174 153 130 106 119 116 47 35 27 26 30 40 55 75 98 124 150 174 196 213 224 229 227 218 202 181 155 127 99 73 51 35 128 128 128 128 0 0 0 0 0 0 0 0 0 0 0 0 0 0 0
0 0 0 0 0 0 0 0 0 0 0 0 0 0 0 0 128 128 128 128 54 63 74 85 97 110 124 138 153 171 188 204 217 226 229 227 220 207 191 172 151 131 111 93 76 63 52 43 36 32 28 26 26 26 27 29 31 35 41 48 58 70 87 106 126 146 166 184 201 214 223 228 229 225 217 204 187 167 145 122 99 118 115 43 32 26 26 32 44 61 82 106 131 157 180 201 217 226 229 225 214 197 174 148 120 92 67 47 128 128 128 128 0 0 0 0 0 0 0 0 0 0 0 0 0 0 0 0
0 0 0 0 0 0 0 0 0 0 0 0 0 0 0 0 0 128 128 128 128 69 79 91 104 117 130 144 158 173 189 203 216 225 229 229 223 212 198 180 161 141 122 103 87 72 60 50 42 35 31 28 26 26 26 28 30 35 41 49 60 75 93 113 133 153 172 190 205 217 225 229 229 223 213 199 181 161 139 115 93 117 114 39 30 26 27 35 48 66 88 113 138 163 186 206 220 228 229 223 210 191 168 141 113 86 62 128 128 128 128 0 0 0 0 0 0 0 0 0 0 0 0 0 0 0 0 0
0 0 0 0 0 0 0 0 0 0 0 0 0 0 0 0 0 0 128 128 128 128 85 97 110 123 137 150 164 177 190 204 215 224 229 229 225 216 204 188 170 151 132 114 97 82 68 57 47 40 34 30 27 26 26 27 30 35 42 51 64 81 99 119 140 159 178 195 209 220 227 229 227 221 209 194 175 154 132 109 86 116 113 36 28 26 29 38 53 72 94 119 145 170 192 210 223 229 228 220 206 186 161 134 106 79 128 128 128 128 0 0 0 0 0 0 0 0 0 0 0 0 0 0 0 0 0 0
0 0 0 0 0 0 0 0 0 0 0 0 0 0 0 0 0 0 0 128 128 128 128 103 116 130 143 157 169 182 194 205 215 223 228 229 226 219 208 194 178 160 142 124 107 91 76 64 53 45 37 32 28 26 26 27 30 35 43 55 70 87 106 126 146 166 184 200 213 223 228 229 226 218 205 189 170 148 125 102 80 115 112 33 27 26 31 41 57 78 101 126 152 176 197 214 225 229 227 217 202 180 155 127 99 128 128 128 128 0 0 0 0 0 0 0 0 0 0 0 0 0 0 0 0 0 0 0
0 0 0 0 0 0 0 0 0 0 0 0 0 0 0 0 0 0 0 0 128 128 128 128 128 136 149 162 175 187 198 208 216 224 228 229 227 221 212 199 184 168 150 133 115 99 84 71 59 49 41 34 29 27 26 27 30 36 46 59 75 93 112 132 152 172 189 204 216 225 229 229 224 214 201 184 164 141 119 96 75 114 111 31 26 27 33 45 62 83 107 133 158 182 202 217 227 229 225 214 197 174 148 128 128 128 128 128 0 0 0 0 0 0 0 0 0 0 0 0 0 0 0 0 0 0 0 0
0 0 0 0 0 0 0 0 0 0 0 0 0 0 0 0 0 0 0 0 0 128 128 128 128 128 155 168 180 192 202 211 219 224 228 229 228 222 214 203 189 174 157 140 123 106 90 76 64 52 43 36 30 27 26 27 31 39 50 64 80 99 118 138 158 177 194 208 219 227 229 228 222 211 196 178 158 135 112 90 69 113 111 29 26 28 36 49 67 89 114 139 164 187 206 220 228 229 223 211 192 169 128 128 128 128 128 0 0 0 0 0 0 0 0 0 0 0 0 0 0 0 0 0 0 0 0 0
0 0 0 0 0 0 0 0 0 0 0 0 0 0 0 0 0 0 0 0 0 0 128 128 128 128 128 173 185 196 206 214 221 226 229 229 228 223 215 205 192 177 161 145 128 111 95 80 67 55 44 36 30 27 26 28 33 42 54 69 86 104 124 144 164 182 198 212 222 228 229 227 219 207 192 173 152 129 106 84 64 113 110 28 26 29 39 53 72 95 120 145 170 192 210 222 229 228 221 207 187 128 128 128 128 128 0 0 0 0 0 0 0 0 0 0 0 0 0 0 0 0 0 0 0 0 0 0
0 0 0 0 0 0 0 0 0 0 0 0 0 0 0 0 0 0 0 0 0 0 0 128 128 128 128 128 190 200 209 217 223 227 229 229 227 222 215 205 193 179 163 147 130 113 97 82 68 55 44 36 29 26 26 29 36 45 58 74 91 110 130 150 169 187 203 215 224 229 229 225 216 204 187 168 146 123 101 79 60 112 110 27 26 31 42 57 77 101 126 151 175 196 213 224 229 227 218 203 128 128 128 128 128 0 0 0 0 0 0 0 0 0 0 0 0 0 0 0 0 0 0 0 0 0 0 0
0 0 0 0 0 0 0 0 0 0 0 0 0 0 0 0 0 0 0 0 0 0 0 0 0 128 128 128 128 128 212 220 225 228 229 229 225 220 212 202 191 177 162 146 129 112 96 80 66 53 42 34 28 26 26 31 38 49 62 78 96 116 136 155 174 192 206 218 226 229 228 223 213 200 182 162 140 118 95 74 56 111 109 26 27 33 45 62 83 106 131 157 180 200 216 226 229 226 128 128 128 128 128 0 0 0 0 0 0 0 0 0 0 0 0 0 0 0 0 0 0 0 0 0 0 0 0 0
0 0 0 0 0 0 0 0 0 0 0 0 0 0 0 0 0 0 0 0 0 0 0 0 0 0 128 128 128 128 128 222 226 229 229 228 224 218 209 199 187 173 158 141 125 108 92 76 62 50 39 32 27 26 27 32 41 52 67 83 102 121 141 161 179 196 210 220 227 229 228 221 210 196 178 157 135 112 90 69 52 111 109 26 28 35 48 66 88 112 137 162 185 204 219 227 229 128 128 128 128 128 0 0 0 0 0 0 0 0 0 0 0 0 0 0 0 0 0 0 0 0 0 0 0 0 0 0
0 0 0 0 0 0 0 0 0 0 0 0 0 0 0 0 0 0 0 0 0 0 0 0 0 0 0 128 128 128 128 128 128 229 229 227 222 215 206 195 182 168 153 136 120 103 87 72 58 46 37 30 26 26 28 34 44 56 71 88 107 126 146 166 184 199 213 222 228 229 226 219 207 192 173 152 130 107 85 65 48 110 109 26 29 38 52 70 93 117 142 167 189 208 221 128 128 128 128 128 128 0 0 0 0 0 0 0 0 0 0 0 0 0 0 0 0 0 0 0 0 0 0 0 0 0 0 0
0 0 0 0 0 0 0 0 0 0 0 0 0 0 0 0 0 0 0 0 0 0 0 0 0 0 0 0 0 128 128 128 128 128 128 225 220 212 203 191 178 163 148 131 115 98 82 68 55 43 35 29 26 26 30 37 47 60 75 93 112 131 151 170 188 203 215 224 229 229 225 217 204 188 168 147 124 102 80 61 45 110 109 26 30 40 55 75 98 122 148 172 193 128 128 128 128 128 128 0 0 0 0 0 0 0 0 0 0 0 0 0 0 0 0 0 0 0 0 0 0 0 0 0 0 0 0 0
0 0 0 0 0 0 0 0 0 0 0 0 0 0 0 0 0 0 0 0 0 0 0 0 0 0 0 0 0 0 128 128 128 128 128 128 128 210 200 188 174 159 143 127 110 94 78 64 51 41 33 28 26 27 31 39 50 63 79 97 116 136 156 175 192 206 218 226 229 229 223 214 201 184 164 142 119 97 76 57 42 110 109 26 32 43 59 79 102 127 153 128 128 128 128 128 128 128 0 0 0 0 0 0 0 0 0 0 0 0 0 0 0 0 0 0 0 0 0 0 0 0 0 0 0 0 0 0
0 0 0 0 0 0 0 0 0 0 0 0 0 0 0 0 0 0 0 0 0 0 0 0 0 0 0 0 0 0 0 0 128 128 128 128 128 128 128 184 170 155 139 122 106 89 74 60 48 38 31 27 26 28 33 41 53 67 84 102 121 141 160 179 195 209 220 227 229 228 222 211 197 179 159 137 115 93 72 54 40 109 108 27 34 46 63 84 107 128 128 128 128 128 128 128 0 0 0 0 0 0 0 0 0 0 0 0 0 0 0 0 0 0 0 0 0 0 0 0 0 0 0 0 0 0 0 0
0 0 0 0 0 0 0 0 0 0 0 0 0 0 0 0 0 0 0 0 0 0 0 0 0 0 0 0 0 0 0 0 0 0 128 128 128 128 128 128 128 150 134 118 101 85 71 57 46 36 30 26 26 29 35 44 56 71 88 106 126 145 165 183 199 212 222 228 229 227 220 209 194 175 155 133 110 88 68 51 38 109 108 28 36 49 66 128 128 128 128 128 128 128 0 0 0 0 0 0 0 0 0 0 0 0 0 0 0 0 0 0 0 0 0 0 0 0 0 0 0 0 0 0 0 0 0 0
0 0 0 0 0 0 0 0 0 0 0 0 0 0 0 0 0 0 0 0 0 0 0 0 0 0 0 0 0 0 0 0 0 0 0 0 128 128 128 128 128 128 128 128 97 82 67 54 43 35 29 26 26 30 36 46 59 74 92 110 130 150 169 186 202 214 223 228 229 226 218 206 190 172 151 128 106 84 65 48 36 109 108 29 128 128 128 128 128 128 128 128 0 0 0 0 0 0 0 0 0 0 0 0 0 0 0 0 0 0 0 0 0 0 0 0 0 0 0 0 0 0 0 0 0 0 0 0
0 0 0 0 0 0 0 0 0 0 0 0 0 0 0 0 0 0 0 0 0 0 0 0 0 0 0 0 0 0 0 0 0 0 0 0 0 0 128 128 128 128 128 128 128 128 128 51 41 33 28 26 27 31 38 49 62 78 95 114 134 154 172 189 204 216 225 229 229 225 216 203 187 168 146 124 102 80 61 45 34 128 128 128 128 128 128 128 128 128 0 0 0 0 0 0 0 0 0 0 0 0 0 0 0 0 0 0 0 0 0 0 0 0 0 0 0 0 0 0 0 0 0 0 0 0 0 0
0 0 0 0 0 0 0 0 0 0 0 0 0 0 0 0 0 0 0 0 0 0 0 0 0 0 0 0 0 0 0 0 0 0 0 0 0 0 0 0 128 128 128 128 128 128 128 128 128 128 128 26 27 32 40 51 65 81 99 118 138 157 176 193 207 218 226 229 229 223 214 201 184 164 143 120 98 128 128 128 128 128 128 128 128 128 128 128 0 0 0 0 0 0 0 0 0 0 0 0 0 0 0 0 0 0 0 0 0 0 0 0 0 0 0 0 0 0 0 0 0 0 0 0 0 0 0 0
0 0 0 0 0 0 0 0 0 0 0 0 0 0 0 0 0 0 0 0 0 0 0 0 0 0 0 0 0 0 0 0 0 0 0 0 0 0 0 0 0 0 0 128 128 128 128 128 128 128 128 128 128 128 128 128 68 85 103 122 142 161 179 195 209 220 227 229 228 222 212 198 128 128 128 128 128 128 128 128 128 128 128 128 128 0 0 0 0 0 0 0 0 0 0 0 0 0 0 0 0 0 0 0 0 0 0 0 0 0 0 0 0 0 0 0 0 0 0 0 0 0 0 0 0 0 0 0
0 0 0 0 0 0 0 0 0 0 0 0 0 0 0 0 0 0 0 0 0 0 0 0 0 0 0 0 0 0 0 0 0 0 0 0 0 0 0 0 0 0 0 0 0 0 128 128 128 128 128 128 128 128 128 128 128 128 128 128 128 128 128 128 128 128 128 128 128 128 128 128 128 128 128 128 128 128 128 128 128 128 0 0 0 0 0 0 0 0 0 0 0 0 0 0 0 0 0 0 0 0 0 0 0 0 0 0 0 0 0 0 0 0 0 0 0 0 0 0 0 0 0 0 0 0 0 0
0 0 0 0 0 0 0 0 0 0 0 0 0 0 0 0 0 0 0 0 0 0 0 0 0 0 0 0 0 0 0 0 0 0 0 0 0 0 0 0 0 0 0 0 0 0 0 0 0 0 128 128 128 128 128 128 128 128 128 128 128 128 128 128 128 128 128 128 128 128 128 128 128 128 128 128 128 128 0 0 0 0 0 0 0 0 0 0 0 0 0 0 0 0 0 0 0 0 0 0 0 0 0 0 0 0 0 0 0 0 0 0 0 0 0 0 0 0 0 0 0 0 0 0 0 0 0 0
0 0 0 0 0 0 0 0 0 0 0 0 0 0 0 0 0 0 0 0 0 0 0 0 0 0 0 0 0 0 0 0 0 0 0 0 0 0 0 0 0 0 0 0 0 0 0 0 0 0 0 0 0 0 0 0 128 128 128 128 128 128 128 128 128 128 128 128 128 128 128 128 0 0 0 0 0 0 0 0 0 0 0 0 0 0 0 0 0 0 0 0 0 0 0 0 0 0 0 0 0 0 0 0 0 0 0 0 0 0 0 0 0 0 0 0 0 0 0 0 0 0 0 0 0 0 0 0
